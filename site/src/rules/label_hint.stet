// The hints that help with labeling. A message has its own, which are the puzzle's clues.
import json { Json }
import ./change { Change }
import ./course { tells_apart, test_words }
import ./deduction { Knowledge, Labeling }
import ./game { Cross, Game, Survey }
import ./river { Evidence, is_true_or_exposed }
import ./word { Word }

// A cross that a hint makes. At a waterfall no one word need rule a label out, so there's no
// evidence.
pub data Ruling is Json { cross: Cross, evidence: Evidence?, was_penciled: Bool }

pub type LabelHint =
  | restore(List<Cross>)
  | cross_off(rulings: List<Ruling>, fitting: Int)
  | whisper(Word)
  | pencil(Labeling)

pub LabelHint is Json

// Whether the hint leaves the true labels uncrossed, and pencils no others.
pub fn LabelHint.is_true_to(self, reach: [Change]) -> Bool {
  match self {
    :cross_off(rulings, _) =>
      rulings.all(ruling => reach.get(ruling.cross.part) != ruling.cross.label)
    :pencil(labels) => labels == reach
    else => true
  }
}

// Returns none unless the village is unconfirmed, and the water below it is confirmed.
pub fn next_hint(game: Game, village: Int) -> LabelHint? {
  require game.puzzle.river.has(village)

  spec reach = game.puzzle.river.villages[village].reach
  claim (result is not none) == game.can_be_hinted(village)
  claim never panics except ["deep recursion", deduction.Knowledge.confusion]

  // A hint never crosses off a true label or pencils a false one.
  claim if result is some(:cross_off(rulings, _)) {
    every ruling in rulings { reach[ruling.cross.part] != ruling.cross.label }
  }

  claim if result is some(:pencil(labels)) { labels == reach }

  // So no hint that's given is passed over when the game is replayed.
  claim if result is some(hint) { hint.is_true_to(reach) }

  // Whispering the word that's offered will expose a labeling that has fitted until now.
  claim if result is some(:whisper(word)) {
    any labeling: Labeling {
      knowledge(game, village).fits(labeling)
        and game.puzzle.river.echo_with(village, labeling, word)
          != game.puzzle.river.echo(village, word)
    }
  }

  if not game.can_be_hinted(village) { return none }
  known = knowledge(game, village)

  // The river is fair, so a test word is left for as long as a false labeling fits.
  prove every labeling: Labeling {
    if known.fits(labeling) { is_true_or_exposed(labeling, reach, known.below) }
  } by {
    game.puzzle.river.exposes(village, labeling)
  }

  choose_hint(known, game.surveys[village])
}

// The two rivers may differ in anything else, such as what the village's own water does.
pub proof fn uses_only_what_is_known(one: Game, other: Game, village: Int) {
  require one.puzzle.river.has(village) and other.puzzle.river.has(village)
  require one.can_be_hinted(village) and other.can_be_hinted(village)
  require one.puzzle.river.phrasebook == other.puzzle.river.phrasebook
  require one.confirmed_below(village) == other.confirmed_below(village)
  require one.notebook(village) == other.notebook(village)
  require one.surveys[village].labels == other.surveys[village].labels
  require every cross: Cross {
    one.surveys[village].crosses.has(cross) == other.surveys[village].crosses.has(cross)
  }

  claim next_hint(one, village) == next_hint(other, village)
}

// This is all that a hint is told about the river.
fn knowledge(game: Game, village: Int) -> Knowledge {
  require game.puzzle.river.has(village)
  proved require game.can_be_hinted(village)
  claim result.fits(game.puzzle.river.villages[village].reach)

  Knowledge {
    on_offer: game.puzzle.river.phrasebook,
    stretches: game.surveys[village].labels.size,
    below: game.confirmed_below(village),
    notes: game.notebook(village),
  }
}

spec fn is_on_list(known: Knowledge, cross: Cross) -> Bool {
  0 <= cross.part < known.stretches and known.on_offer.has(cross.label)
}

spec fn is_hasty(known: Knowledge, survey: Survey, cross: Cross) -> Bool {
  is_on_list(known, cross)
    and survey.crosses.has(cross)
    and not known.rules_out(cross.part, cross.label)
}

spec fn is_missing(known: Knowledge, survey: Survey, cross: Cross) -> Bool {
  is_on_list(known, cross)
    and not survey.crosses.has(cross)
    and known.rules_out(cross.part, cross.label)
}

fn choose_hint(known: Knowledge, survey: Survey) -> LabelHint {
  proved require survey.labels.size == known.stretches
  proved require any labeling: Labeling { known.fits(labeling) }
  spec has_hasty = any cross: Cross { is_hasty(known, survey, cross) }
  spec has_missing = any cross: Cross { is_missing(known, survey, cross) }

  // Restoring comes first, then crossing off, and each leaves none undone.
  claim (result is :restore(_)) == has_hasty
  claim (result is :cross_off(_, _)) == (not has_hasty and has_missing)
  claim if result is :restore(crosses) {
    every cross: Cross { crosses.has(cross) == is_hasty(known, survey, cross) }
  }

  claim if result is :cross_off(rulings, _) {
    every cross: Cross {
      rulings.any(ruling => ruling.cross == cross) == is_missing(known, survey, cross)
    }
  }

  // A labeling is penciled only when no test word is left to offer.
  claim if result is :whisper(word) { known.splits(known.fitting(), word) }
  claim if result is :pencil(labels) {
    known.fits(labels) and every word in test_words { not known.splits(known.fitting(), word) }
  }

  fitting = known.fitting()
  crosses = every_cross(known)
  prove every cross in crosses {
    is_needed(cross, fitting) == not known.rules_out(cross.part, cross.label)
  }

  hasty = crosses.filter(cross => survey.crosses.has(cross) and is_needed(cross, fitting))
  if not hasty.is_empty() { return :restore(hasty) }

  missing = crosses.filter(cross => not survey.crosses.has(cross) and not is_needed(cross, fitting))
  if not missing.is_empty() {
    return :cross_off(missing.map(cross => rule_out(known, survey, cross)), fitting.size)
  }

  if known.best_word(fitting) is some(word) { return :whisper(word) }
  :pencil(fitting.first() else panic("the true labels always fit"))
}

// These are in the order of the list, so that a hint doesn't depend on when each cross was made.
fn every_cross(known: Knowledge) -> List<Cross> {
  claim every cross: Cross { result.has(cross) == is_on_list(known, cross) }

  var crosses = List<Cross>()
  for part in 0..known.stretches {
    crosses += known.on_offer.map(label => Cross { part, label })
  }

  crosses
}

fn is_needed(cross: Cross, labelings: [Labeling]) -> Bool {
  labelings.any(labeling => labeling.get(cross.part) == cross.label)
}

fn rule_out(known: Knowledge, survey: Survey, cross: Cross) -> Ruling {
  require 0 <= cross.part < survey.labels.size

  Ruling {
    cross,
    evidence: if known.stretches == 1 { evidence_against(known, cross.label) } else { none },
    was_penciled: survey.labels[cross.part] == cross.label,
  }
}

fn evidence_against(known: Knowledge, label: Change) -> Evidence? {
  note = try known.first_clash([label])
  Evidence { said: note.said, predicted: known.suppose([label], note.said), heard: note.heard }
}
