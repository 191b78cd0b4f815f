import ../puzzle { two_messages }

test "a message counts only after the labeling, from its own village, and letter for letter" {
  var early = Game(two_messages())
  early.whisper(1, "matha")
  expect not early.is_delivered(early.puzzle.requests[0])

  var game = charted_game()
  game.whisper(0, "mat")
  game.whisper(1, "mata")
  expect not game.is_delivered(game.puzzle.requests[0])
  game.whisper(1, "matha")
  expect game.is_delivered(game.puzzle.requests[0]) and not game.is_won()
}

test "any word that arrives as the message will do" {
  var game = charted_game()
  game.whisper(1, "mat")
  game.whisper(2, "hfah")
  expect game.is_won()
}
