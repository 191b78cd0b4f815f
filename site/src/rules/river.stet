// A river's villages, the stretches between them, and the judging of labels.
import json { Json }
import ./change { Change }
import ./course { can_tell_apart, carried, carry, find_difference, tells_apart }
import ./word { Word }

// A village's reach is the water from there to the next village, or to the sea. It's one stretch,
// or two with a waterfall between them, and has a change for each.
pub type Reach = List<Change> where 1 <= it.size <= 2

// `into` is the number of the next village downstream, or none if the sea comes next.
pub data Village { name: Text, into: Int?, reach: Reach }

// `part` is 0, or 1 for the stretch below a waterfall.
pub data Stretch { village: Int, part: Int }

// The phrasebook has the labels that the player chooses from.
pub type River { pub readonly villages: List<Village>, pub readonly phrasebook: List<Change> }
  claim flows_to_sea(@villages)
  // The true labels are on offer, and every wrong labeling can be exposed by a word.
  claim every at in 0..@villages.size { is_fair(@villages, at, @phrasebook) }

// Villages are numbered from the sea upward, so no word can go round in a circle.
fn flows_to_sea(villages: [Village]) -> Bool {
  claim result == every at, village in villages {
    if village.into is some(next) { 0 <= next < at }
  }

  for at, village in villages {
    if village.into is some(next) and not (0 <= next < at) { return false }
  }

  true
}

// The changes that a word meets after it has left a village's own reach.
pub spec fn changes_below(villages: [Village], at: Int) -> [Change] {
  decreases max(at, 0)

  next = villages.get(at)?.into else return []
  if 0 <= next < at { villages[next].reach + changes_below(villages, next) } else { [] }
}

fn list_changes_below(villages: [Village], at: Int) -> List<Change> {
  require flows_to_sea(villages) and 0 <= at < villages.size
  claim result == changes_below(villages, at)
  decreases at

  next = villages[at].into else return []
  villages[next].reach + list_changes_below(villages, next)
}

// Whether these labels could be chosen for the reach.
pub spec fn is_on_offer(labels: [Change], reach: [Change], phrasebook: [Change]) -> Bool {
  labels.size == reach.size and every label in labels { phrasebook.has(label) }
}

spec fn is_fair(villages: [Village], at: Int, phrasebook: [Change]) -> Bool {
  (reach, below) = (villages[at].reach, changes_below(villages, at))
  is_on_offer(reach, reach, phrasebook) and every first in phrasebook {
    every second in phrasebook {
      is_true_or_exposed([first, second][..reach.size], reach, below)
    }
  }
}

pub spec fn is_true_or_exposed(labels: [Change], reach: [Change], below: [Change]) -> Bool {
  labels == reach or can_tell_apart(labels + below, reach + below)
}

fn check_fairness(villages: [Village], at: Int, phrasebook: [Change]) -> Bool {
  require flows_to_sea(villages) and 0 <= at < villages.size
  claim result == is_fair(villages, at, phrasebook)

  (reach, below) = (villages[at].reach, list_changes_below(villages, at))
  reach.all(change => phrasebook.has(change)) and phrasebook.all(first => {
    phrasebook.all(second => check_labels([first, second][..reach.size], reach, below))
  })
}

fn check_labels(labels: [Change], reach: [Change], below: [Change]) -> Bool {
  claim result == is_true_or_exposed(labels, reach, below)

  labels == reach or find_difference(labels + below, reach + below) is not none
}

// Returns none if the river would be unfair, as when one change hides another from every test word.
pub fn River.of(villages: List<Village>, phrasebook: List<Change>) -> River? {
  claim (result is not none)
    == (flows_to_sea(villages)
      and every at in 0..villages.size { is_fair(villages, at, phrasebook) })
  claim if result is some(river) {
    river.villages == villages and river.phrasebook == phrasebook
  }

  if not flows_to_sea(villages) { return none }
  for at in 0..villages.size {
    if not check_fairness(villages, at, phrasebook) { return none }
  }

  River { villages, phrasebook }
}

pub fn River.has(self, village: Int) -> Bool { 0 <= village < @villages.size }

pub fn River.numbers(self) -> List<Int> { List.filled_by(@villages.size, village => village) }

// What the mouth would repeat, if a village's reach had these changes.
pub spec fn River.echo_with(self, village: Int, reach: [Change], said: Str) -> [u8] {
  carried(reach + changes_below(@villages, village), said.bytes)
}

pub spec fn River.echo(self, village: Int, said: Str) -> [u8] {
  @echo_with(village, @villages[village].reach, said)
}

pub fn River.course(self, village: Int) -> List<Change> {
  require @has(village)
  claim result == @villages[village].reach + changes_below(@villages, village)

  @villages[village].reach + list_changes_below(@villages, village)
}

// What the mouth repeats when a word is whispered at a village.
pub fn River.hear(self, village: Int, said: Str) -> Text {
  require @has(village)
  claim result.bytes == @echo(village, said)

  carry(@course(village), said)
}

// A village, and then each one below it. Their reaches make up its whole course.
pub spec fn way_down(villages: [Village], at: Int) -> [Int] {
  require 0 <= at < villages.size
  claim every passed in result { 0 <= passed <= at }
  claim result.flat_map(passed => villages[passed].reach)
    == villages[at].reach + changes_below(villages, at)
  decreases at

  next = villages[at].into else return [at]
  if 0 <= next < at { [at] + way_down(villages, next) } else { [at] }
}

// The villages that a word passes, beginning with its own.
pub fn River.route(self, village: Int) -> List<Int> {
  require @has(village)
  claim result == way_down(@villages, village)

  next = @villages[village].into else return [village]
  [village] + @route(next)
}

// The villages whose reaches end at this one.
pub fn River.feeders(self, village: Int) -> List<Int> {
  @numbers().filter(other => @villages[other].into == village)
}

// The villages that have nothing above them, in an order in which no two branches would cross.
pub fn River.springs(self) -> List<Int> {
  @numbers()
    .filter(village => @feeders(village).is_empty())
    .sorted_by(spring => @route(spring).reversed())
}

pub proof fn River.exposes(self, village: Int, labels: [Change]) {
  require @has(village)

  spec reach = @villages[village].reach
  claim if is_on_offer(labels, reach, @phrasebook) {
    is_true_or_exposed(labels, reach, changes_below(@villages, village))
  }

  // Fairness speaks of a first and a second label, which for one stretch may be the same.
  if is_on_offer(labels, reach, @phrasebook) {
    prove labels == [labels[0], labels[labels.size - 1]][..reach.size]
  }
}

// A word for which the labels predict one thing, and the mouth says another.
pub data Evidence is Json { said: Word, predicted: Text, heard: Text }

// Returns none if the labels are right, and otherwise a word that shows that they aren't.
pub fn River.judge(self, village: Int, labels: [Change]) -> Evidence? {
  require @has(village)
  proved require is_on_offer(labels, @villages[village].reach, @phrasebook)
  claim (result is none) == (labels == @villages[village].reach)
  claim if result is some(evidence) {
    evidence.heard.bytes == @echo(village, evidence.said)
      and evidence.predicted.bytes == @echo_with(village, labels, evidence.said)
      and evidence.predicted != evidence.heard
  }

  proof @exposes(village, labels)

  supposed = labels + list_changes_below(@villages, village)
  said = try find_difference(supposed, @course(village))
  Evidence { said, predicted: carry(supposed, said), heard: @hear(village, said) }
}
