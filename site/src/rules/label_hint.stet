// The hints that help with labeling. A message has its own, which are the puzzle's clues.
import json { Json }
import ./change { Change }
import ./deduction { Knowledge, Labeling }
import ./game { Cross, Game, Survey }
import ./river { Evidence }
import ./word { Word }

// A cross that a hint makes. At a waterfall no one word need rule a label out, so there's no
// evidence.
pub data Ruling is Json { cross: Cross, evidence: Evidence?, was_penciled: Bool }

pub type LabelHint =
  | restore(List<Cross>)
  | cross_off(rulings: List<Ruling>, fitting: Int)
  | whisper(Word)
  | pencil(Labeling)

pub LabelHint is Json

// Whether the hint leaves the true labels uncrossed, and pencils no others.
pub fn LabelHint.is_true_to(self, reach: [Change]) -> Bool {
  match self {
    :cross_off(rulings, _) =>
      rulings.all(ruling => reach.get(ruling.cross.part) != ruling.cross.label)
    :pencil(labels) => labels == reach
    else => true
  }
}

// Returns none unless the village is unconfirmed, and the water below it is confirmed.
pub fn next_hint(game: Game, village: Int) -> LabelHint? {
  require game.puzzle.river.has(village)

  if not game.can_be_hinted(village) { return none }
  choose_hint(knowledge(game, village), game.surveys[village])
}

// This is all that a hint is told about the river.
fn knowledge(game: Game, village: Int) -> Knowledge {
  require game.puzzle.river.has(village)

  Knowledge {
    on_offer: game.puzzle.river.phrasebook,
    stretches: game.surveys[village].labels.size,
    below: game.confirmed_below(village),
    notes: game.notebook(village),
  }
}

fn choose_hint(known: Knowledge, survey: Survey) -> LabelHint {
  fitting = known.fitting()
  crosses = every_cross(known)

  hasty = crosses.filter(cross => survey.crosses.has(cross) and is_needed(cross, fitting))
  if not hasty.is_empty() { return :restore(hasty) }

  missing = crosses.filter(cross => not survey.crosses.has(cross) and not is_needed(cross, fitting))
  if not missing.is_empty() {
    return :cross_off(missing.map(cross => rule_out(known, survey, cross)), fitting.size)
  }

  if known.best_word(fitting) is some(word) { return :whisper(word) }
  :pencil(fitting.first() else panic("the true labels always fit"))
}

// These are in the order of the list, so that a hint doesn't depend on when each cross was made.
fn every_cross(known: Knowledge) -> List<Cross> {
  var crosses = List<Cross>()
  for part in 0..known.stretches {
    crosses += known.on_offer.map(label => Cross { part, label })
  }

  crosses
}

fn is_needed(cross: Cross, labelings: [Labeling]) -> Bool {
  labelings.any(labeling => labeling[cross.part] == cross.label)
}

fn rule_out(known: Knowledge, survey: Survey, cross: Cross) -> Ruling {
  Ruling {
    cross,
    evidence: if known.stretches == 1 { evidence_against(known, cross.label) } else { none },
    was_penciled: survey.labels[cross.part] == cross.label,
  }
}

fn evidence_against(known: Knowledge, label: Change) -> Evidence? {
  note = try known.first_clash([label])
  Evidence { said: note.said, predicted: known.suppose([label], note.said), heard: note.heard }
}
