import ../atlas { Level }
import ../puzzle { two_messages }

test "labels are checked from the sea upward" {
  var game = Game(two_messages())
  guess(edit game, 2, [:puffing])
  expect game.standing(2) == :waiting_for(0)
  guess(edit game, 0, [:hushing])
  expect game.standing(2) == :ready([:puffing])
  game.check(2)
  expect game.standing(2) == :confirmed and not game.is_charted()
}

// On The Rumor, Nosey End (2) flows into Quipton (1), and that into Jawbridge (0).
test "a label waits for the next village down, even when the one by the sea is confirmed" {
  var game = Game(Level.rumor.plan().puzzle())
  guess(edit game, 0, [:sighing])
  guess(edit game, 2, [each(Change.trailing_off, Change.puffing)])
  expect game.standing(2) == :waiting_for(1) and game.rejections.is_empty()
  guess(edit game, 1, [:hushing])
  expect game.standing(2) is :ready(_)
}

test "both stretches of a waterfall need a label before either is checked" {
  var game = Game(two_messages())
  guess(edit game, 0, [:hushing])
  guess(edit game, 1, [:softening])
  expect game.standing(1) == :blank and game.rejections.is_empty()
}

test "a rejection puts its word in the notebook, and counts only once" {
  var game = Game(two_messages())
  guess(edit game, 0, [:clipping])
  guess(edit game, 0, [:softening])
  guess(edit game, 0, [:clipping])
  expect game.standing(0) == :rejected(Evidence { said: "ata", predicted: "at", heard: "ata" })
  expect game.rejections.size == 2 and game.notes.size == 2
  expect game.notes[0] == Note { village: 0, said: "ata", heard: "ata", purpose: :evidence }
}
