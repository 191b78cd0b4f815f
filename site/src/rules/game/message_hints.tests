import ../puzzle { two_messages }
import ../river_id { RiverId }

test "hints are given one at a time, and only while they can help" {
  var early = Game(two_messages())
  early.take_message_hint(:ship(1))
  expect early.message_hints.is_empty()

  var game = charted_game()
  game.whisper(2, "pak")
  for village in [0, 2, 1] { game.take_message_hint(:ship(village)) }
  expect game.clues_given(:ship(1)) == [:nudge(:hushing)]
  for _ in 0..9 { game.take_message_hint(:ship(1)) }
  expect game.message_hints == List.filled(4, MessageId.ship(1))
}

test "each message has its own hints" {
  var game = charted_game()
  for village in [1, 1, 1, 2] { game.take_message_hint(:ship(village)) }
  expect game.clues_given(:ship(1))
    == [:nudge(:hushing), :spelling(:hushing, "math"), :nudge(:clipping)]
  expect game.clues_given(:ship(2)) == [:nudge(:hushing)]
}

// The claims about hints cover only the calls that return, so this also shows that they do.
test "any river can be won by typing the last hint for each message" (id: RiverId) {
  puzzle = id.plan().puzzle()
  var game = truly_labeled(puzzle)
  for request in puzzle.requests {
    message = MessageId.ship(request.village)
    while game.has_another_clue(message) { game.take_message_hint(message) }
    some(:spelling(_, spelling)) =
      game.clues_given(message).last() else panic("no word was spelled")
    game.whisper(request.village, word.read(spelling))
  }

  expect game.is_won()
}
