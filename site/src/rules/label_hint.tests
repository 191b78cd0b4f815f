import ./atlas { Level }

import ./puzzle { Puzzle }
import ./river { River, Village }

fn new_game(level: Level) -> Game { Game(level.plan().puzzle()) }

fn Game.guess(edit self, village: Int, labels: [Change]) {
  for part, label in labels { @pencil(village, part, label) }
  @check(village)
}

// A line for each label that the next hint would cross off, and one for how many labelings fit.
fn rulings(game: Game, village: Int) -> List<Text> {
  some(:cross_off(rulings, fitting)) = next_hint(game, village) else panic("nothing is crossed off")
  lines = rulings.map(ruling => {
    why = ruling.evidence.map(word => ": {word.said} {word.predicted} {word.heard}") else ""
    "{ruling.cross.part} {ruling.cross.label.name}{why}{if ruling.was_penciled { "!" } else { "" }}"
  })

  lines + ["{fitting} fit"]
}

test "a village has hints from when the water below it is confirmed until it's confirmed itself" {
  var game = new_game(:prattle)
  expect next_hint(game, 0) is not none and next_hint(game, 1) is none
  game.guess(0, [:hushing])
  expect next_hint(game, 0) is none and next_hint(game, 1) is not none
}

test "a label is ruled out by the earliest word that it doesn't explain, at its own village" {
  var game = new_game(:prattle)
  game.whisper(1, "peto")
  game.pencil(0, 0, :clipping)
  for word in ["mu", "pata"] { game.whisper(0, word) }
  expect rulings(game, 0) == [
    "0 softening: pata pada pata",
    "0 soft_start: pata bata pata",
    "0 clipping: mu m mu!",
    "3 fit",
  ]
}

test "crosses that aren't ruled out are restored first, whether their labels are true or not" {
  var game = new_game(:prattle)
  game.whisper(0, "pata")
  for label in [Change.hushing, :clipping, :raising] { game.cross_off(0, 0, label) }
  expect next_hint(game, 0)
    == :restore([Cross { part: 0, label: :raising }, Cross { part: 0, label: :hushing }])
}

test "each side of a waterfall loses only the labels that no fitting pair has there" {
  var game = new_game(:chatter)
  game.guess(0, [:slurring])
  game.whisper(1, "molo")
  expect rulings(game, 1) == ["0 rolling", "0 swallowing", "1 trailing_off", "16 fit"]
}

test "a lone labeling is penciled once the rest are crossed off, and a rejection's word counts" {
  var game = new_game(:chatter)
  game.guess(0, [:slurring])
  game.guess(1, [:clipping, :softening])
  some(:cross_off(rulings, 1)) = next_hint(game, 1) else panic("one pair should fit")
  expect rulings.size == 18 and rulings.count(ruling => ruling.was_penciled) == 2
  for ruling in rulings { game.cross_off(1, ruling.cross.part, ruling.cross.label) }
  expect next_hint(game, 1) == :pencil([:softening, :clipping])
}

// Of the changes on offer, only the last two alter "mimu".
fn quiet_river(reach: List<Change>) -> Puzzle {
  villages: List<Village> = [
    Village { name: "Low", into: none, reach: [:brightening] },
    Village { name: "Mid", into: 0, reach },
  ]
  river = River.of(villages, [:softening, :hushing, :purring, :brightening, :clipping, :lowering])
  Puzzle.of(river else panic("it's unfair"), [(0, "ma")]) else panic("it can't be asked for")
}

test "rivers that have sounded the same so far give the same hints" {
  games = [Change.softening, :hushing, :purring].map(truth => {
    var game = Game(quiet_river([truth]))
    game.guess(0, [:brightening])
    game.whisper(1, "mimu")
    game.cross_off(1, 0, :clipping)
    game.cross_off(1, 0, :lowering)
    game
  })

  expect next_hint(games[0], 1) is some(:whisper(_))
  expect games.all(game => next_hint(game, 1) == next_hint(games[0], 1))
}
