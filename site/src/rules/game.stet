// What a player has found out about one river, and what always holds of it. Whispering is here too,
// and each other kind of move has a part in game/.
import json { Json }
import ./change { Change }
import ./course { carried, carry }
import ./label_hint { LabelHint }
import ./own_message { OwnMessage, is_puzzling, request_from }
import ./puzzle { Clue, Puzzle, Request }
import ./river { Evidence, River, changes_below, way_down }
import ./word { Word }

part game/marks, game/checks, game/predictions, game/label_hints, game/messages, game/message_hints

// A whisper is a test until every label is confirmed, and a message afterward. Evidence is the word
// that came with a rejection.
pub type Purpose = test | message | evidence

pub data Note { village: Int, said: Word, heard: Text, purpose: Purpose }
pub data Rejection { village: Int, labels: List<Change>, evidence: Evidence }

// A label that's crossed off for one of a reach's stretches.
pub data Cross is Json { part: Int, label: Change }

// What the player has written on a village's reach, with a label or a blank for each stretch.
pub data Survey { labels: List<Change?>, crosses: List<Cross> = [], is_confirmed: Bool = false }

// A hint about a village's labels, which was given when its notebook had `notes_seen` words.
pub data GivenLabelHint { village: Int, hint: LabelHint, notes_seen: Int, is_repeat: Bool }

// The ship wants at most one message from each village, and the player has at most one of their
// own.
pub type MessageId = ship(village: Int) | own

pub type Game {
  pub readonly puzzle: Puzzle,
  pub readonly surveys: List<Survey>,
  pub readonly notes: List<Note> = [],
  pub readonly rejections: List<Rejection> = [],
  // For each hint that was given about a message, this says which one.
  pub readonly message_hints: List<MessageId> = [],
  pub readonly label_hints: List<GivenLabelHint> = [],
  pub readonly own: OwnMessage? = none,
}
  claim @surveys.size == @puzzle.river.villages.size
  claim every village, survey in @surveys { is_sound(survey, @puzzle.river, village) }
  // Every cross is on a stretch that the reach has.
  claim every survey in @surveys {
    every cross in survey.crosses { 0 <= cross.part < survey.labels.size }
  }
  // The notebook never lies.
  claim every note in @notes {
    @puzzle.river.has(note.village)
      and note.heard.bytes == @puzzle.river.echo(note.village, note.said)
  }
  // No message is sent until the whole river is labeled.
  claim every note in @notes {
    if note.purpose == :message {
      every survey in @surveys { survey.is_confirmed }
    }
  }
  // Whenever labels were rejected, the word that came with them exposes a real difference.
  claim every rejection in @rejections { is_justified(rejection, @puzzle.river) }
  // No label is ever confirmed or rejected until the water below it is confirmed.
  claim every village, survey in @surveys {
    if survey.is_confirmed { is_confirmed_below(@puzzle.river, @surveys, village) }
  }
  claim every rejection in @rejections {
    is_confirmed_below(@puzzle.river, @surveys, rejection.village)
  }
  // A message of the player's own can be delivered too, but not by whispering it as it is.
  claim if @own is some(own) {
    is_puzzling(@puzzle.river, own.request)
      and 0 <= own.earlier_notes <= @notes.size
      and every survey in @surveys { survey.is_confirmed }
  }
  claim every method { keeps_progress(old self, self) }

// Whether the next village down is confirmed, or else the sea comes next.
spec fn is_confirmed_below(river: River, surveys: [Survey], village: Int) -> Bool {
  if river.villages[village].into is some(next) { surveys[next].is_confirmed } else { true }
}

// A confirmed label stays confirmed, and no note, rejection or hint is ever rewritten or lost. That
// leaves out the hints for a message of the player's own, which go when it's replaced.
pub spec fn keeps_progress(before: Game, after: Game) -> Bool {
  after.puzzle == before.puzzle
    and every village, survey in before.surveys {
      if survey.is_confirmed { after.surveys[village] == survey }
    }
    and after.notes.starts_with(before.notes)
    and after.rejections.starts_with(before.rejections)
    and after.ship_hints().starts_with(before.ship_hints())
    and after.label_hints.starts_with(before.label_hints)
}

// Every label is from the phrasebook and isn't crossed off, and a confirmed one is true.
spec fn is_sound(survey: Survey, river: River, village: Int) -> Bool {
  reach = river.villages[village].reach
  survey.labels.size == reach.size and every part, label in survey.labels {
    (if label is some(change) {
      river.phrasebook.has(change) and not survey.is_crossed(part, change)
    }) and (if survey.is_confirmed { label == reach[part] })
  }
}

spec fn is_justified(rejection: Rejection, river: River) -> Bool {
  (village, evidence) = (rejection.village, rejection.evidence)
  river.has(village)
    and evidence.heard.bytes == river.echo(village, evidence.said)
    and evidence.predicted.bytes == river.echo_with(village, rejection.labels, evidence.said)
    and evidence.predicted != evidence.heard
}

pub fn Game.new(puzzle: Puzzle) -> Game {
  // A new game gives nothing away, and holds nothing against the player.
  claim result.puzzle == puzzle
  claim every survey in result.surveys {
    survey.crosses.is_empty() and every label in survey.labels { label is none }
  }

  claim result.notes.is_empty() and result.rejections.is_empty() and result.message_hints.is_empty()
  claim result.label_hints.is_empty() and result.own is none

  surveys = puzzle.river.villages.map(village => {
    Survey { labels: List<Change?>.filled(village.reach.size, none) }
  })

  Game { puzzle, surveys }
}

pub fn Game.is_charted(self) -> Bool {
  claim result == every survey in @surveys { survey.is_confirmed }

  @surveys.all(survey => survey.is_confirmed)
}

pub fn Game.whisper(edit self, village: Int, said: Word) {
  require @puzzle.river.has(village)

  // A player who has labeled the river is never asked for the impossible.
  claim every request in @puzzle.requests {
    if @is_charted() and village == request.village and said == request.source {
      @is_delivered(request)
    }
  }

  // The word is noted just as it was said, and is a message only if the river is labeled.
  claim @notes.size == old @notes.size + 1
    and @notes.last() is some(note)
    and note.village == village
    and note.said == said
    and note.purpose == if @is_charted() { :message } else { :test }
  claim self == Game { ..old self, notes: @notes }

  purpose: Purpose = if @is_charted() { :message } else { :test }
  @notes.push(Note { village, said, heard: @puzzle.river.hear(village, said), purpose })
}

pub fn Game.notebook(self, village: Int) -> List<Note> {
  @notes.filter(note => note.village == village)
}
