// A logbook may have been written by a later version of the page, or damaged.
import json { Sample }
import test_tabs { open_blank_tab }
import ./player { start_whisper }
import ./rules/logbook { Logbook }
import ./rules/moves { Move }

const earlier: List<Move> = [:whisper(1, "bad"), :pencil(0, 0, :clipping)]
const later: List<Move> = [:check(0), :whisper(2, "oho")]

fn items(moves: [Move]) -> Text { moves.map(move => json.encode(move)).join(",") }

test "whatever stands for a move, a label, a word, a game or a score, the rest of the logbook is kept" (
  sample: Sample,
) with test_tabs {
  set_time_limit(2m)
  odd = json.encode(sample.tree())
  odd_move = each(odd, "\{\"pencil\":[1,0,{odd}]}", "\{\"whisper\":[1,{odd}]}")
  tab = open_blank_tab()
  tab.store(
    :local,
    "logbook",
    """
      \{"moves": \{"7": {odd}, "tattle": [{items(earlier)}, {odd_move}, {items(later)}]},
      "best_stars": \{"7": {odd}, "tattle": 2, "rumor": 3}}
      """,
  )
  tab.visit("/?river=prattle")
  start_whisper(tab, "Chinwag", "aha")

  kept = json.decode<Logbook>(tab.stored(:local, "logbook") else panic("nothing was saved"))
  readable = [odd_move].filter_map(text => json.try_decode<Move>(text))
  expect kept.moves_on("tattle") == earlier + readable + later
  expect kept.moves_on("prattle") == [:whisper(0, "aha")]
  expect kept.best_stars.get("tattle") == 2 and kept.best_stars.get("rumor") == 3
}
