import ./game { charted_game }
import ./puzzle { two_messages }

fn deliver_both(edit game: Game) {
  game.whisper(1, "matha")
  game.whisper(2, "pak")
}

// The fork has four stretches and two messages.
expect whisper_allowance(charted_game()) == 12
expect stars_won(charted_game()) is none

test "the allowance can be used to the last whisper, and no further" {
  (wasted, stars) = each((10, 3), (11, 2))
  var game = charted_game()
  for _ in 0..wasted { game.whisper(0, "la") }
  deliver_both(edit game)
  expect stars_won(game) == stars
}

test "playing on after a win costs nothing" {
  var game = charted_game()
  for _ in 0..20 { deliver_both(edit game) }
  expect whispers_used(game) == 2 and stars_won(game) == 3
}

test "a rejection costs its own star, but no whisper" {
  var game = Game(two_messages())
  game.pencil(0, 0, :clipping)
  game.check(0)
  expect Star.all.map(star => is_shining(game, star)) == [false, true, true]
  expect whispers_used(game) == 0
}
