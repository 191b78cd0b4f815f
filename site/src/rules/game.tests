import ./atlas { Level }
import ./puzzle { two_messages }
import ./river_id { RiverId }
import ./word

// Pencils in a village's labels, right or wrong, and checks them.
pub fn guess(edit game: Game, village: Int, labels: [Change]) {
  for part, label in labels { game.pencil(village, part, label) }
  game.check(village)
}

pub fn truly_labeled(puzzle: Puzzle) -> Game {
  var game = Game(puzzle)
  for number, village in puzzle.river.villages { guess(edit game, number, village.reach) }

  game
}

pub fn charted_game() -> Game { truly_labeled(two_messages()) }

test "labels are checked from the sea upward" {
  var game = Game(two_messages())
  guess(edit game, 2, [:puffing])
  expect game.standing(2) == :waiting_for(0)
  guess(edit game, 0, [:hushing])
  expect game.standing(2) == :ready([:puffing])
  game.check(2)
  expect game.standing(2) == :confirmed and not game.is_charted()
}

// On The Rumor, Nosey End (2) flows into Quipton (1), and that into Jawbridge (0).
test "a label waits for the next village down, even when the one by the sea is confirmed" {
  var game = Game(Level.rumor.plan().puzzle())
  guess(edit game, 0, [:sighing])
  guess(edit game, 2, [each(Change.trailing_off, Change.puffing)])
  expect game.standing(2) == :waiting_for(1) and game.rejections.is_empty()
  guess(edit game, 1, [:hushing])
  expect game.standing(2) is :ready(_)
}

test "both stretches of a waterfall need a label before either is checked" {
  var game = Game(two_messages())
  guess(edit game, 0, [:hushing])
  guess(edit game, 1, [:softening])
  expect game.standing(1) == :blank and game.rejections.is_empty()
}

test "a rejection puts its word in the notebook, and counts only once" {
  var game = Game(two_messages())
  guess(edit game, 0, [:clipping])
  guess(edit game, 0, [:softening])
  guess(edit game, 0, [:clipping])
  expect game.standing(0) == :rejected(Evidence { said: "ata", predicted: "at", heard: "ata" })
  expect game.rejections.size == 2 and game.notes.size == 2
  expect game.notes[0] == Note { village: 0, said: "ata", heard: "ata", purpose: :evidence }
}

test "a confirmed label can't be changed, and one that isn't on offer can't be written" {
  var game = Game(two_messages())
  guess(edit game, 0, [:hushing])
  game.pencil(0, 0, none)
  game.pencil(2, 0, :raising)
  expect game.surveys[0].labels == [some(Change.hushing)] and game.surveys[2].labels[0] is none
}

test "each stretch has its own crosses, even while the water below is unconfirmed" {
  var game = Game(two_messages())
  for _ in 0..2 { game.cross_off(1, 1, :clipping) }
  expect game.surveys.map(survey => survey.crosses.size) == [0, 1, 0]
  expect game.surveys[1].is_crossed(1, :clipping) and not game.surveys[1].is_crossed(0, :clipping)
  game.restore(1, 0, :clipping)
  expect game.surveys[1].is_crossed(1, :clipping)
  game.restore(1, 1, :clipping)
  expect game == Game(two_messages())
}

test "crossing off the penciled label rubs it out, and choosing it again restores it" {
  var game = Game(two_messages())
  for part in 0..2 { game.pencil(1, part, :clipping) }
  game.cross_off(1, 0, :clipping)
  game.cross_off(1, 1, :hushing)
  expect game.surveys[1].labels == [none, some(Change.clipping)]
  game.pencil(1, 0, :clipping)
  expect game.surveys[1].labels == [some(Change.clipping), some(Change.clipping)]
  expect game.surveys[1].crosses == [Cross { part: 1, label: :hushing }]
}

test "a confirmed stretch takes no cross, and nor does a label that isn't on offer" {
  var game = Game(two_messages())
  game.cross_off(0, 0, :puffing)
  guess(edit game, 0, [:hushing])
  before = copy game
  game.cross_off(0, 0, :hushing)
  game.restore(0, 0, :puffing)
  game.cross_off(2, 0, :raising)
  expect game == before
}

test "a rejected label that's crossed off and chosen again is still rejected, and only once" {
  var game = Game(two_messages())
  guess(edit game, 0, [:clipping])
  before = copy game
  game.cross_off(0, 0, :clipping)
  expect game.standing(0) == :blank
  guess(edit game, 0, [:clipping])
  expect game == before
}

test "a prediction follows the labels and not the river, and needs them all the way down" {
  var game = Game(two_messages())
  game.pencil(2, 0, :softening)
  expect game.predict(2, "hata") is none
  game.pencil(0, 0, :clipping)
  expect game.predict(2, "hata") == "had"
}

test "a message counts only after the labeling, from its own village, and letter for letter" {
  var early = Game(two_messages())
  early.whisper(1, "matha")
  expect not early.is_delivered(early.puzzle.requests[0])

  var game = charted_game()
  game.whisper(0, "mat")
  game.whisper(1, "mata")
  expect not game.is_delivered(game.puzzle.requests[0])
  game.whisper(1, "matha")
  expect game.is_delivered(game.puzzle.requests[0]) and not game.is_won()
}

test "any word that arrives as the message will do" {
  var game = charted_game()
  game.whisper(1, "mat")
  game.whisper(2, "hfah")
  expect game.is_won()
}

test "hints are given one at a time, and only while they can help" {
  var early = Game(two_messages())
  early.take_message_hint(1)
  expect early.message_hints.is_empty()

  var game = charted_game()
  game.whisper(2, "pak")
  for village in [0, 2, 1] { game.take_message_hint(village) }
  expect game.clues_given(game.puzzle.requests[0]) == [:nudge(:hushing)]
  for _ in 0..9 { game.take_message_hint(1) }
  expect game.message_hints == [1, 1, 1, 1]
}

test "each message has its own hints" {
  var game = charted_game()
  [west, east] = two_messages().requests else panic("the fork has two messages")
  for village in [1, 1, 1, 2] { game.take_message_hint(village) }
  expect game.clues_given(west)
    == [:nudge(:hushing), :spelling(:hushing, "math"), :nudge(:clipping)]
  expect game.clues_given(east) == [:nudge(:hushing)]
}

// The claims about hints cover only the calls that return, so this also shows that they do.
test "any river can be won by typing the last hint for each message" (id: RiverId) {
  puzzle = id.plan().puzzle()
  var game = truly_labeled(puzzle)
  for request in puzzle.requests {
    while game.has_another_clue(request) { game.take_message_hint(request.village) }
    some(:spelling(_, spelling)) =
      game.clues_given(request).last() else panic("no word was spelled")
    game.whisper(request.village, word.read(spelling))
  }

  expect game.is_won()
}
