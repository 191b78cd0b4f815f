import ../puzzle { two_messages }

test "a prediction follows the labels and not the river, and needs them all the way down" {
  var game = Game(two_messages())
  game.pencil(2, 0, :softening)
  expect game.predict(2, "hata") is none
  game.pencil(0, 0, :clipping)
  expect game.predict(2, "hata") == "had"
}
