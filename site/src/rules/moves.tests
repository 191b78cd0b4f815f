import ./puzzle { two_messages }

test "moves are made in order" {
  game = replay(two_messages(), [:check(0), :pencil(0, 0, :hushing), :whisper(2, "pah"), :check(0)])
  expect game.standing(0) == :confirmed and game.notes.map(note => note.heard) == ["fa"]
}

test "a move at a village or a stretch that the river doesn't have is passed over" {
  moves: List<Move> = [
    :whisper(3, "pah"), :whisper(-1, "pah"), :check(3), :hint(3),
    :pencil(3, 0, :hushing), :pencil(1, 2, :hushing), :pencil(1, -1, :hushing),
    :cross_off(3, 0, :hushing), :cross_off(1, 2, :hushing), :restore(-1, 0, :hushing),
  ]
  expect replay(two_messages(), moves) == Game(two_messages())
}

test "any list of moves can be replayed" (moves: List<Move>) {
  expect replay(two_messages(), moves).notes.size <= moves.size
}

test "crosses are made and taken away in order" {
  moves: List<Move> = [
    :restore(1, 1, :hushing), :cross_off(1, 1, :hushing),
    :cross_off(1, 0, :puffing), :restore(1, 0, :puffing),
  ]
  crosses = replay(two_messages(), moves).surveys[1].crosses
  expect crosses.map(cross => (cross.part, cross.label)) == [(1, Change.hushing)]
}
