// The words on the map can all be read.
import json
import test_tabs { BrowserTab, css, open_blank_tab, wait }
import ../player { ask_for, start_whisper, whisper }
import ../rules/atlas { Level }
import ../rules/logbook { Logbook }
import ../rules/moves { Move }
import ../rules/own_message { request_from }
import ../rules/puzzle { Puzzle, Request }
import ../rules/river { River }
import ../rules/river_id { RiverId }
import ../rules/word { Word, max_letters }

with test_tabs

fn labeling_moves(puzzle: Puzzle) -> List<Move> {
  var moves = List<Move>()
  for number, village in puzzle.river.villages {
    for part, label in village.reach { moves.push(:pencil(number, part, label)) }
    moves.push(:check(number))
  }

  moves
}

// Opens a saved game, since playing up to it would take far longer.
fn open_labeled(id: RiverId, screen: (Int, Int), is_won: Bool) -> BrowserTab {
  puzzle = id.plan().puzzle()
  var moves = labeling_moves(puzzle), saved = Logbook()
  if is_won {
    moves += puzzle.requests.map(request => Move.whisper(request.village, request.source))
  }

  for move in moves { saved.record(id.name(), puzzle, move) }

  tab = open_blank_tab()
  tab.resize(screen.0, screen.1)
  tab.store(:local, "logbook", json.encode(saved))
  tab.visit("/?river={id.name()}")
  wait(1s)
  tab
}

fn open_won(id: RiverId, screen: (Int, Int)) -> BrowserTab { open_labeled(id, screen, true) }

// Names each sign, label, bubble or banner that touches another, or isn't all on the map.
fn clashes(tab: BrowserTab) -> List<Text> {
  target = css(".sign, .tag, .mouth, .banner")
  (words, boxes, map) =
    (tab.texts(target), tab.bounding_boxes(target), tab.bounding_box(css(".landscape")))
  var found = List<Text>()
  for i, box in boxes {
    is_within = map.x <= box.x
      and box.x + box.width <= map.x + map.width
      and map.y <= box.y
      and box.y + box.height <= map.y + map.height
    if not is_within { found.push("{words[i]} is cut off") }
    for j, other in boxes[..i] {
      if box.overlaps(other) { found.push("{words[i]} meets {words[j]}") }
    }
  }

  found
}

test "on the narrowest phones, a long word at the mouth and the banner can both be read" {
  (is_won, banner) = each((false, "… … …"), (true, "pirates like salt"))
  tab = open_labeled(:mapped(:scandal), (320, 640), is_won)
  for (said, heard) in [("alexandra", "alexanutura"), ("mwmwmwmwmw", "muwumuwumuwumuwumuw")] {
    whisper(tab, "Tale End", said)
    expect tab.texts(css(".mouth .spelling")) == [heard]
    expect tab.texts(css(".banner")) == [banner]
    expect clashes(tab) == [] and not tab.overflows_horizontally(css("html"))
  }
}

test "on the narrowest phones, Murmurby's sign is all on the screen" {
  tab = open_won(:mapped(:hearsay), (320, 640))
  expect tab.bounding_box(css(".sign", text: "Murmurby")).x >= 0.0
}

test "on a phone that's held sideways, the signs and the banner can be read" {
  (id, last, phrase) = each(
    (RiverId.wild(20270215), "lantern", "olive lantern"),
    (RiverId.mapped(:chatter), "lemonade", "make lemonade"),
  )
  tab = open_won(id, (844, 340))
  expect tab.texts(css(".mouth .spelling")) == [last] and tab.texts(css(".banner")) == [phrase]
  expect clashes(tab) == []
}

// Each screen, and the least height that a sign and a label may have on it.
const screens: List<((Int, Int), F64, F64)> = [
  ((320, 640), 20.0, 29.0),
  ((390, 664), 20.0, 29.0),
  ((844, 340), 20.0, 29.0),
  ((844, 390), 20.0, 29.0),
  ((1200, 800), 26.5, 39.0),
]

fn expect_legible(tab: BrowserTab) {
  for (screen, least_sign, least_tag) in screens {
    tab.resize(screen.0, screen.1)
    expect (screen, clashes(tab)) == (screen, [])
    expect not tab.overflows_horizontally(css("html"))
    expect tab.bounding_boxes(css(".sign")).all(box => box.height >= least_sign)
    expect tab.bounding_boxes(css(".tag")).all(box => box.height >= least_tag)
  }
}

// These have the widest letter, with what it takes to set off the changes that add more.
const wide_words: List<Word> = ["mmmmmmmmmm", "smmmmmmmmm", "mmmmmmmmma"]

fn widest_whisper(river: River) -> (Int, Word) {
  whispers = river.numbers().flat_map(village => wide_words.map(said => (village, said)))
  whispers.max_by(((village, said)) => river.hear(village, said).size) else panic("no villages")
}

// One of the river's own words, after as many m's as still make a puzzle.
fn wide_request(puzzle: Puzzle) -> Request {
  for letters in reverse 1..=max_letters {
    for request in puzzle.requests {
      source = Word.of(request.source.pad_start(letters, fill: 'm')) else continue
      if request_from(puzzle.river, request.village, source) is some(wide) { return wide }
    }
  }

  panic("a river's messages are puzzles")
}

test "no words on the map hide others or are cut off, whatever the river, the screen or the word" {
  set_time_limit(3m)
  id = each(Level.all.map(level => RiverId.mapped(level)) + [RiverId.wild(20270215)])
  river = id.plan().puzzle().river
  tab = open_won(id, (320, 640))
  expect_legible(tab)

  (village, said) = widest_whisper(river)
  whisper(tab, river.villages[village].name, said)
  expect_legible(tab)

  // The bubble is at its tallest for a message of the player's own.
  own = wide_request(id.plan().puzzle())
  ask_for(tab, river.villages[own.village].name, own.message)
  whisper(tab, river.villages[own.village].name, own.source)
  expect tab.is_visible(css(".mouth .intact"))
  expect_legible(tab)
}

test "a word that's afloat stays on the narrowest screen" {
  set_time_limit(2m)
  tab = open_won(:mapped(:scandal), (320, 640))
  tab.set_frame_rate(5)
  start_whisper(tab, each("Mutterlow", "Tale End", "Pry Hill"), "mmmmmmmmmm")
  for _ in 0..8 {
    word = tab.bounding_box(css(".drifter"))
    expect 0.0 <= word.x and word.x + word.width <= 320.0
    wait(200ms)
  }
}
