import ./wild { is_audible }

table phrase(level: Level) -> Str {
  :prattle => "more water"
  :tattle  => "good idea"
  :rumor   => "hurry home"
  :babble  => "keep quiet"
  :chatter => "make lemonade"
  :scandal => "pirates like salt"
  :hearsay => "the sea heard"
}

test "every river is fair, and its messages make a phrase" {
  level = each(Level.all)
  expect level.plan().puzzle().requests.map(request => request.message).join(" ") == phrase(level)
}

test "the ship asks for a message from each spring, as the help says, and every stretch can be heard" {
  puzzle = each(Level.all).plan().puzzle()
  expect puzzle.requests.map(request => request.village) == puzzle.river.springs()
  expect puzzle.river.numbers().all(village => is_audible(puzzle.river, village))
}

test "no message gets through by being whispered as it is" {
  puzzle = each(Level.all).plan().puzzle()
  for request in puzzle.requests {
    expect puzzle.river.hear(request.village, request.message) != request.message
  }
}

test "the phrasebook mixes the decoys in" {
  expect Level.prattle.plan().puzzle().river.phrasebook
    == [:softening, :soft_start, :raising, :clipping, :trailing_off, :hushing]
}

expect Level.prattle.next() == Level.tattle
expect Level.hearsay.next() is none
