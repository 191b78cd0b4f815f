// The words on the map can all be read.
import json
import test_tabs { BrowserTab, css, open_blank_tab, wait }
import ../player { whisper }
import ../rules/logbook { Logbook }
import ../rules/moves { Move }
import ../rules/puzzle { Puzzle }
import ../rules/river_id { RiverId }

with test_tabs

fn winning_moves(puzzle: Puzzle) -> List<Move> {
  var moves = List<Move>()
  for number, village in puzzle.river.villages {
    for part, label in village.reach { moves.push(:pencil(number, part, label)) }
    moves.push(:check(number))
  }

  moves + puzzle.requests.map(request => Move.whisper(request.village, request.source))
}

// Opens a saved game, since playing up to it would take far longer.
fn open_won(id: RiverId, screen: (Int, Int)) -> BrowserTab {
  puzzle = id.plan().puzzle()
  var saved = Logbook()
  for move in winning_moves(puzzle) { saved.record(id.name(), puzzle, move) }

  tab = open_blank_tab()
  tab.resize(screen.0, screen.1)
  tab.store(:local, "logbook", json.encode(saved))
  tab.visit("/?river={id.name()}")
  wait(1s)
  tab
}

// Names each sign, label, bubble or banner that touches another, or isn't all on the map.
fn clashes(tab: BrowserTab) -> List<Text> {
  target = css(".sign, .tag, .mouth, .banner")
  (words, boxes, map) =
    (tab.texts(target), tab.bounding_boxes(target), tab.bounding_box(css(".landscape")))
  var found = List<Text>()
  for i, box in boxes {
    is_within = map.x <= box.x
      and box.x + box.width <= map.x + map.width
      and map.y <= box.y
      and box.y + box.height <= map.y + map.height
    if not is_within { found.push("{words[i]} is cut off") }
    for j, other in boxes[..i] {
      if box.overlaps(other) { found.push("{words[i]} meets {words[j]}") }
    }
  }

  found
}

test "on the narrowest phones, a long word at the mouth and the banner can both be read" {
  tab = open_won(:mapped(:scandal), (320, 640))
  for (said, heard) in [("alexandra", "alexanutura"), ("mwmwmwmwmw", "muwumuwumuwumuwumuw")] {
    whisper(tab, "Tale End", said)
    expect tab.texts(css(".mouth .spelling")) == [heard]
    expect tab.texts(css(".banner")) == ["pirates like salt"]
    expect clashes(tab) == []
  }
}

test "on the narrowest phones, Murmurby's sign is all on the screen" {
  tab = open_won(:mapped(:hearsay), (320, 640))
  expect tab.bounding_box(css(".sign", text: "Murmurby")).x >= 0.0
}

test "on a phone that's held sideways, the signs and the banner can be read" {
  (id, last, phrase) = each(
    (RiverId.wild(20270215), "lantern", "olive lantern"),
    (RiverId.mapped(:chatter), "lemonade", "make lemonade"),
  )
  tab = open_won(id, (844, 340))
  expect tab.texts(css(".mouth .spelling")) == [last] and tab.texts(css(".banner")) == [phrase]
  expect clashes(tab) == []
}
