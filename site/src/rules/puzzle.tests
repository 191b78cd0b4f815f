import ./river { fork }

// West has to get "mat" through, and East has to get "fa" through.
pub fn two_messages() -> Puzzle {
  var puzzle = Puzzle(fork())
  puzzle.request(1, "matha")
  puzzle.request(2, "pak")
  puzzle
}

expect two_messages().requests.map(request => request.message) == ["mat", "fa"]

test "clues lead back from the sea, and skip a stretch that changes nothing" {
  puzzle = two_messages()
  expect puzzle.clues(puzzle.requests[0]) == [
    :nudge(:hushing), :spelling(:hushing, "math"),
    :nudge(:clipping), :spelling(:clipping, "matha"),
  ]
}
