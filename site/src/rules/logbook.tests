import json { Sample }
import ./puzzle { two_messages }

const winning_moves: List<Move> = [
  :pencil(0, 0, :hushing), :check(0), :pencil(1, 0, :softening), :pencil(1, 1, :clipping),
  :check(1), :pencil(2, 0, :puffing), :check(2), :whisper(1, "matha"), :whisper(2, "pak"),
]

pub fn with_stars(won: [(Text, Int)]) -> Logbook {
  Logbook { best_stars: Map.of(won, entry => entry) }
}

fn Logbook.play(edit self, moves: [Move]) {
  for move in moves { @record("fork", two_messages(), move) }
}

test "a river keeps the stars of its best game" {
  blunder: List<Move> = [:pencil(0, 0, :clipping), :check(0)]
  var logbook = Logbook {}
  logbook.play(blunder)
  expect logbook.best_stars.is_empty()
  logbook.play(winning_moves)
  expect logbook.best_stars.get("fork") == 2

  for moves in [winning_moves, blunder + winning_moves] {
    logbook.start_over("fork")
    expect logbook.moves_on("fork").is_empty()
    logbook.play(moves)
    expect logbook.best_stars.get("fork") == 3
  }
}

test "a logbook reads back as it was written" {
  var logbook = Logbook {}
  logbook.play(winning_moves + [:pencil(0, 0, none), :hint(1)])
  expect json.decode<Logbook>(json.encode(logbook)) == logbook
}

test "every kind of hint about labels reads back as it was given" {
  var logbook = Logbook {}
  logbook.play([:cross_off(0, 0, :hushing), :pencil(0, 0, :clipping)])
  for word in ["ata", "hop"] {
    for _ in 0..2 { logbook.record_label_hint("fork", two_messages(), 0) }
    logbook.play([:whisper(0, word)])
  }

  for village in [0, 1, 0] { logbook.record_label_hint("fork", two_messages(), village) }
  hints = replay(two_messages(), logbook.moves_on("fork")).label_hints.map(given => given.hint)
  expect hints
    is [:restore(_), :whisper(_), :cross_off(_, 2), :whisper(_), :cross_off(_, 1), :pencil(_)]
  expect Logbook.read(json.encode(logbook)) == logbook
}

fn encode_each(moves: [Move]) -> List<Text> { moves.map(move => json.encode(move)) }

test "whatever stands for a move, a label, a word, a game or a score, the rest is still read" (
  sample: Sample,
  earlier: List<Move>,
  later: List<Move>,
) {
  odd = json.encode(sample.tree())
  odd_move = each(odd, "\{\"pencil\":[1,0,{odd}]}", "\{\"whisper\":[1,{odd}]}")
  game = encode_each(earlier) + [odd_move] + encode_each(later)
  saved = """
    \{"moves": \{"7": {odd}, "tattle": [{game.join(",")}], "rumor": [\{"check": 0}]},
    "best_stars": \{"7": {odd}, "tattle": 2, "rumor": 3}}
    """

  kept = Logbook.read(saved) else panic("the whole logbook was lost")
  readable = [odd_move].filter_map(text => json.try_decode<Move>(text))
  expect kept.moves_on("tattle") == earlier + readable + later
  expect kept.moves_on("rumor") == [:check(0)]
  expect kept.best_stars.get("tattle") == 2 and kept.best_stars.get("rumor") == 3
}
