import ./atlas { Level }
import ./game { guess }
import ./puzzle { Puzzle }
import ./river { River, Village }
import ./score { hints_used }

fn new_game(level: Level) -> Game { Game(level.plan().puzzle()) }

// A line for each label that the next hint would cross off, and one for how many labelings fit.
fn rulings(game: Game, village: Int) -> List<Text> {
  some(:cross_off(rulings, fitting)) = next_hint(game, village) else panic("nothing is crossed off")
  lines = rulings.map(ruling => {
    why = ruling.evidence.map(word => ": {word.said} {word.predicted} {word.heard}") else ""
    "{ruling.cross.part} {ruling.cross.label.name}{why}{if ruling.was_penciled { "!" } else { "" }}"
  })

  lines + ["{fitting} fit"]
}

test "a village has hints from when the water below it is confirmed until it's confirmed itself" {
  var game = new_game(:prattle)
  expect next_hint(game, 0) is not none and next_hint(game, 1) is none
  guess(edit game, 0, [:hushing])
  expect next_hint(game, 0) is none and next_hint(game, 1) is not none
}

test "a label is ruled out by the earliest word that it doesn't explain, at its own village" {
  var game = new_game(:prattle)
  game.whisper(1, "peto")
  game.pencil(0, 0, :clipping)
  for word in ["mu", "pata"] { game.whisper(0, word) }
  expect rulings(game, 0) == [
    "0 softening: pata pada pata",
    "0 soft_start: pata bata pata",
    "0 clipping: mu m mu!",
    "3 fit",
  ]
}

test "crosses that aren't ruled out are restored first, whether their labels are true or not" {
  var game = new_game(:prattle)
  game.whisper(0, "pata")
  for label in [Change.hushing, :clipping, :raising] { game.cross_off(0, 0, label) }
  expect next_hint(game, 0)
    == :restore([Cross { part: 0, label: :raising }, Cross { part: 0, label: :hushing }])
}

test "each side of a waterfall loses only the labels that no fitting pair has there" {
  var game = new_game(:chatter)
  guess(edit game, 0, [:slurring])
  game.whisper(1, "molo")
  expect rulings(game, 1) == ["0 rolling", "0 swallowing", "1 trailing_off", "16 fit"]
}

test "a lone labeling is penciled once the rest are crossed off, and a rejection's word counts" {
  var game = new_game(:chatter)
  guess(edit game, 0, [:slurring])
  guess(edit game, 1, [:clipping, :softening])
  some(:cross_off(rulings, 1)) = next_hint(game, 1) else panic("one pair should fit")
  expect rulings.size == 18 and rulings.count(ruling => ruling.was_penciled) == 2
  for ruling in rulings { game.cross_off(1, ruling.cross.part, ruling.cross.label) }
  expect next_hint(game, 1) == :pencil([:softening, :clipping])
}

// Of the changes on offer, only the last two alter "mimu".
fn quiet_river(reach: List<Change>) -> Puzzle {
  villages: List<Village> = [
    Village { name: "Low", into: none, reach: [:brightening] },
    Village { name: "Mid", into: 0, reach },
  ]
  river = River.of(villages, [:softening, :hushing, :purring, :brightening, :clipping, :lowering])
  Puzzle.of(river else panic("it's unfair"), [(0, "ma")]) else panic("it can't be asked for")
}

test "rivers that have sounded the same so far give the same hints" {
  games = [Change.softening, :hushing, :purring].map(truth => {
    var game = Game(quiet_river([truth]))
    guess(edit game, 0, [:brightening])
    game.whisper(1, "mimu")
    game.cross_off(1, 0, :clipping)
    game.cross_off(1, 0, :lowering)
    game
  })

  expect next_hint(games[0], 1) is some(:whisper(_))
  expect games.all(game => next_hint(game, 1) == next_hint(games[0], 1))
}

pub fn press_hint(edit game: Game, village: Int) -> LabelHint {
  hint = next_hint(game, village) else panic("there's no hint to give")
  game.take_label_hint(village, hint)
  hint
}

test "a word is free when it's repeated, even after other hints or a whisper that told nothing" {
  var game = new_game(:prattle)
  word = press_hint(edit game, 0)
  expect press_hint(edit game, 0) == word and hints_used(game) == 1
  game.whisper(0, "mm")
  expect press_hint(edit game, 0) is :cross_off(_, 5)
  again = press_hint(edit game, 0)
  count = hints_used(game)

  game.whisper(0, "mm")
  game.cross_off(0, 0, :hushing)
  expect press_hint(edit game, 0) is :restore(_)
  expect press_hint(edit game, 0) == again and hints_used(game) == count + 1
}

test "restoring and crossing off count every time, and a repeated labeling doesn't" {
  var game = new_game(:prattle)
  game.whisper(0, "ha")
  for round in 1..=2 {
    game.pencil(0, 0, :raising)
    expect press_hint(edit game, 0) is :cross_off(_, 1)
    expect press_hint(edit game, 0) == :pencil([:hushing]) and game.standing(0) is :ready(_)
    expect hints_used(game) == 1 + round
  }
}

test "the same word counts again at another village, and each village remembers its own" {
  var game = new_game(:prattle)
  guess(edit game, 0, [:hushing])
  for village in [1, 2, 1, 2] { expect press_hint(edit game, village) == :whisper("peta") }
  expect hints_used(game) == 2 and game.message_hints.is_empty()
}

test "a hint stays in view until its own village's notebook grows, or the village is confirmed" {
  var game = new_game(:prattle)
  hint = press_hint(edit game, 0)
  game.whisper(1, "pata")
  game.cross_off(0, 0, :raising)
  game.pencil(0, 0, :clipping)
  expect game.hint_in_view(0) == hint and game.hint_in_view(1) is none
  match each("whisper", "rejection", "confirmation") {
    "whisper" => game.whisper(0, "pata")
    "rejection" => game.check(0)
    else => guess(edit game, 0, [:hushing])
  }

  expect game.hint_in_view(0) is none
}
