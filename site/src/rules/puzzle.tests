import ./river { fork }

// West has to get "mat" through, and East has to get "fa" through.
pub fn two_messages() -> Puzzle {
  Puzzle.of(fork(), [(1, "matha"), (2, "pak")]) else panic("the messages can't be asked for")
}

expect two_messages().requests.map(request => request.message) == ["mat", "fa"]

test "a puzzle is refused unless it has messages, and at most one for each village" {
  expect Puzzle.of(fork(), []) is none
  expect Puzzle.of(fork(), [(1, "matha"), (2, "pak"), (1, "lata")]) is none
  expect Puzzle.of(fork(), [(3, "pak")]) is none
  expect Puzzle.of(fork(), [(1, "lata")]) is not none
}

test "a puzzle is refused if a word arrives as silence, or just as it left" {
  expect Puzzle.of(fork(), [(1, "matha"), (2, each("kh", "lala"))]) is none
}

test "clues lead back from the sea, and skip a stretch that changes nothing" {
  puzzle = two_messages()
  expect puzzle.clues(puzzle.requests[0]) == [
    :nudge(:hushing), :spelling(:hushing, "math"),
    :nudge(:clipping), :spelling(:clipping, "matha"),
  ]
}
