// Shared addresses and saved games rely on a name keeping its river. A saved move names its village
// by number, so even the villages' order matters. If one of these fails, then people's games would
// change under them.
import codec
import sha256 { sha256 }
import ./change { Change }
import ./river_id { RiverId }

// All of a river that a saved move or a friend's address depends on.
fn portrait(name: Str) -> List<Text> {
  puzzle = (RiverId.from_name(name) else panic("no river is named {name}")).plan().puzzle()
  var lines = List<Text>()
  for number, village in puzzle.river.villages {
    end = village.into.map(next => "{next}") else "the sea"
    lines.push("{number} {village.name} to {end}: {list(village.reach)}")
  }

  lines.push("on offer: {list(puzzle.river.phrasebook)}")
  for request in puzzle.requests { lines.push("{request.message} from {request.village}") }

  lines
}

fn list(changes: [Change]) -> Text { changes.map(change => change.name).join(" ") }

fn fingerprint(names: [Text]) -> Text {
  codec.hex(sha256(names.flat_map(name => portrait(name)).join("\n")))[..16]
}

test "a number keeps its stretches, its labels on offer and its messages" {
  expect portrait("20270109") == [
    "0 Tidbit to the sea: hardening",
    "1 Quibble to 0: rounding",
    "2 Long Story to 0: puffing",
    "3 Gasbag to 1: clipping",
    "4 Chortle to 1: hissing",
    "on offer: hardening puffing hissing purring lolling rounding clipping late_start hushing swallowing run_up singing",
    "hello from 3",
    "water from 4",
    "pilot from 2",
  ]
  expect portrait("99999") == [
    "0 Chortle to the sea: melting",
    "1 Flannel to 0: high_ending",
    "2 Backchat to 0: softening",
    "3 Jabberton to 1: purring",
    "4 Parley to 1: late_start",
    "5 Waffle to 2: hardening hissing",
    "on offer: softening humming hardening puffing hissing purring melting raising high_ending late_start hushing padding",
    "music from 3",
    "anchor from 4",
    "return from 5",
  ]
}

// A small edit to the search may move only a few rivers, so these cover many. To see what moved,
// run `stet eval site/src/rules/pinned.tests --since HEAD 'portrait("{each(1..=100)}")'`.
test "the first hundred numbers keep their rivers, and so do a month of days and the extremes" {
  set_time_limit(2m)
  expect fingerprint(List.filled_by(100, n => "{1 + n}")) == "ae749a381f03f7b4"
  expect fingerprint(List.filled_by(31, n => "{20270101 + n}")) == "e4d6bab3fb410191"
  expect fingerprint(["0", "99999", "4294967295"]) == "958de41bc05942bb"
}

test "each name in the atlas keeps its river" {
  (name, pinned) = each(
    ("prattle", "a7fa0b756adefcad"),
    ("tattle", "7bb9496b246dbef1"),
    ("rumor", "0ab541a1a53d391c"),
    ("babble", "09d48664b1728958"),
    ("chatter", "9057e550feaca965"),
    ("scandal", "97bde51122ad0de0"),
    ("hearsay", "4afa0c7607dcc433"),
  )
  expect fingerprint([name]) == pinned
}
