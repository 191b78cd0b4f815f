import ./puzzle { two_messages }

test "moves are made in order" {
  game = replay(two_messages(), [:check(0), :pencil(0, 0, :hushing), :whisper(2, "pah"), :check(0)])
  expect game.standing(0) == :confirmed and game.notes.map(note => note.heard) == ["fa"]
}

test "any list of moves can be replayed" (moves: List<Move>) {
  expect replay(two_messages(), moves).notes.size <= moves.size
}
