test "every wild river asks each spring for a different English word, which it would garble" (
  number: u32,
) {
  puzzle = plan(number).puzzle()
  expect puzzle.requests.map(request => request.village) == puzzle.river.springs()
  expect Set.of(puzzle.requests.map(request => request.message)).size == puzzle.requests.size
  expect puzzle.river.phrasebook.size == 12
  for request in puzzle.requests {
    expect vocabulary.messages.has(request.message)
    expect puzzle.river.hear(request.village, request.message) != request.message
  }
}

test "a stretch that's always undone downstream isn't audible" {
  villages: List<Village> = [
    Village { name: "Low", into: none, reach: [:clipping] },
    Village { name: "High", into: 0, reach: [:high_ending] },
  ]
  river = River.of(villages, [:clipping, :high_ending]) else panic("the river is unfair")
  expect is_audible(river, 0) and not is_audible(river, 1)
}
