// Makes a river from a number. The same number always gives the same river.
import random { Rng }
import ./atlas { Plan }
import ./change { Change }
import ./course { carry, find_difference, stages }
import ./river { River, Village }
import ./source { find_source }
import ./vocabulary
import ./word { Word }

const phrasebook_size = 12

// For each village, the one that it flows into, and how many stretches it takes to get there.
pub type Shape = List<(Int?, Int)>

pub const shapes: List<Shape> = [
  [(none, 1), (0, 1), (0, 1), (1, 1), (1, 1)],
  [(none, 1), (0, 1), (0, 1), (1, 1), (2, 1)],
  [(none, 1), (0, 2), (0, 1), (2, 1)],
  [(none, 1), (0, 2), (0, 1), (2, 1), (2, 1)],
  [(none, 2), (0, 1), (0, 1), (1, 1)],
  [(none, 1), (0, 1), (0, 1), (1, 1), (1, 1), (2, 2)],
]

// Most drafts turn out unfair or have no message to send, so this goes on until one will do.
pub fn plan(number: Int) -> Plan {
  var rng = random.new(number)
  shape = shapes[rng.below(shapes.size)]
  loop {
    candidate = draft("Wild River {number}", shape, edit rng)
    river = candidate.river() else continue
    if not river.numbers().all(village => is_audible(river, village)) { continue }
    sources = choose_sources(river, edit rng) else continue
    return Plan { ..candidate, sources }
  }
}

fn draft(title: Str, shape: Shape, edit rng: Rng) -> Plan {
  var changes = rng.sample(Change.all, phrasebook_size), villages = List<Village>()
  names = rng.sample(vocabulary.village_names, shape.size)
  for number, (into, stretches) in shape {
    villages.push(Village { name: names[number], into, reach: changes[..stretches] })
    changes.remove_range(0, stretches)
  }

  lesson =
    "Nobody has mapped this river. Send its address to a friend, and they'll get the same one."
  Plan { title, lesson, villages, decoys: changes, sources: [] }
}

// A stretch that never made a difference at the mouth could only be labeled by elimination.
pub fn is_audible(river: River, village: Int) -> Bool {
  changes = river.course(village)
  for part in 0..river.villages[village].reach.size {
    if find_difference(changes, changes[..part] + changes[part + 1..]) is none { return false }
  }

  true
}

// Finds a different message for each spring, or returns none.
fn choose_sources(river: River, edit rng: Rng) -> List<(Int, Word)>? {
  var messages = copy vocabulary.messages, sources = List<(Int, Word)>()
  rng.shuffle(edit messages)
  for spring in river.springs() {
    source = try pick_cunning_source(river.course(spring), messages)
    sources.push((spring, source))
    messages.retain(message => message != river.hear(spring, source))
  }

  sources
}

// Picks the most cunning of the first few messages that the course would garble, but could deliver.
fn pick_cunning_source(changes: [Change], messages: [Text]) -> Word? {
  var found = List<Word>()
  for message in messages {
    if carry(changes, message) == message { continue }
    found.push(find_source(changes, message) else continue)
    if found.size == 8 { break }
  }

  found.max_by(source => cunning(changes, source))
}

// Each stretch that a word relies on adds to the puzzle, but a spare letter at one end is easily
// seen.
fn cunning(changes: [Change], source: Str) -> Int {
  spellings = stages(changes, source)
  var total = 0
  for passed, change in changes {
    if spellings[passed] == spellings[passed + 1] { continue }
    total += if change is :clipping | :trailing_off | :late_start { 1 } else { 3 }
  }

  total
}
