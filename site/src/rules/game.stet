// What a player has found out about one river, and the moves that find out more.
import json { Json }
import ./change { Change }
import ./course { carried, carry }
import ./label_hint { LabelHint }
import ./own_message { OwnMessage, is_puzzling, request_from }
import ./puzzle { Clue, Puzzle, Request }
import ./river { Evidence, River, changes_below, is_on_offer, way_down }
import ./word { Word }

// A whisper is a test until every label is confirmed, and a message afterward. Evidence is the word
// that came with a rejection.
pub type Purpose = test | message | evidence

pub data Note { village: Int, said: Word, heard: Text, purpose: Purpose }
pub data Rejection { village: Int, labels: List<Change>, evidence: Evidence }

// A label that's crossed off for one of a reach's stretches.
pub data Cross is Json { part: Int, label: Change }

// What the player has written on a village's reach, with a label or a blank for each stretch.
pub data Survey { labels: List<Change?>, crosses: List<Cross> = [], is_confirmed: Bool = false }

// A hint about a village's labels, which was given when its notebook had `notes_seen` words.
pub data GivenLabelHint { village: Int, hint: LabelHint, notes_seen: Int, is_repeat: Bool }

pub type Game {
  pub readonly puzzle: Puzzle,
  pub readonly surveys: List<Survey>,
  pub readonly notes: List<Note> = [],
  pub readonly rejections: List<Rejection> = [],
  // The village of each hint that was given about a message.
  pub readonly message_hints: List<Int> = [],
  pub readonly label_hints: List<GivenLabelHint> = [],
  pub readonly own: OwnMessage? = none,
}
  claim @surveys.size == @puzzle.river.villages.size
  claim every village, survey in @surveys { is_sound(survey, @puzzle.river, village) }
  // Every cross is on a stretch that the reach has.
  claim every survey in @surveys {
    every cross in survey.crosses { 0 <= cross.part < survey.labels.size }
  }
  // The notebook never lies.
  claim every note in @notes {
    @puzzle.river.has(note.village)
      and note.heard.bytes == @puzzle.river.echo(note.village, note.said)
  }
  // No message is sent until the whole river is labeled.
  claim every note in @notes {
    if note.purpose == :message {
      every survey in @surveys { survey.is_confirmed }
    }
  }
  // Whenever labels were rejected, the word that came with them exposes a real difference.
  claim every rejection in @rejections { is_justified(rejection, @puzzle.river) }
  // No label is ever confirmed or rejected until the water below it is confirmed.
  claim every village, survey in @surveys {
    if survey.is_confirmed { is_confirmed_below(@puzzle.river, @surveys, village) }
  }
  claim every rejection in @rejections {
    is_confirmed_below(@puzzle.river, @surveys, rejection.village)
  }
  // A message of the player's own can be delivered too, but not by whispering it as it is.
  claim if @own is some(own) {
    is_puzzling(@puzzle.river, own.request)
      and 0 <= own.earlier_notes <= @notes.size
      and own.hints >= 0
      and every survey in @surveys { survey.is_confirmed }
  }
  claim every method { keeps_progress(old self, self) }

// Whether the next village down is confirmed, or else the sea comes next.
spec fn is_confirmed_below(river: River, surveys: [Survey], village: Int) -> Bool {
  if river.villages[village].into is some(next) { surveys[next].is_confirmed } else { true }
}

// A confirmed label stays confirmed, and no note, rejection or hint is ever rewritten or lost. That
// leaves out the hints for a message of the player's own, which go when it's replaced.
pub spec fn keeps_progress(before: Game, after: Game) -> Bool {
  after.puzzle == before.puzzle
    and every village, survey in before.surveys {
      if survey.is_confirmed { after.surveys[village] == survey }
    }
    and after.notes.starts_with(before.notes)
    and after.rejections.starts_with(before.rejections)
    and after.message_hints.starts_with(before.message_hints)
    and after.label_hints.starts_with(before.label_hints)
}

// Every label is from the phrasebook and isn't crossed off, and a confirmed one is true.
spec fn is_sound(survey: Survey, river: River, village: Int) -> Bool {
  reach = river.villages[village].reach
  survey.labels.size == reach.size and every part, label in survey.labels {
    (if label is some(change) {
      river.phrasebook.has(change) and not survey.is_crossed(part, change)
    }) and (if survey.is_confirmed { label == reach[part] })
  }
}

spec fn is_justified(rejection: Rejection, river: River) -> Bool {
  (village, evidence) = (rejection.village, rejection.evidence)
  river.has(village)
    and evidence.heard.bytes == river.echo(village, evidence.said)
    and evidence.predicted.bytes == river.echo_with(village, rejection.labels, evidence.said)
    and evidence.predicted != evidence.heard
}

pub fn Game.new(puzzle: Puzzle) -> Game {
  // A new game gives nothing away, and holds nothing against the player.
  claim result.puzzle == puzzle
  claim every survey in result.surveys {
    survey.crosses.is_empty() and every label in survey.labels { label is none }
  }

  claim result.notes.is_empty() and result.rejections.is_empty() and result.message_hints.is_empty()
  claim result.label_hints.is_empty() and result.own is none

  surveys = puzzle.river.villages.map(village => {
    Survey { labels: List<Change?>.filled(village.reach.size, none) }
  })

  Game { puzzle, surveys }
}

pub fn Game.is_charted(self) -> Bool {
  claim result == every survey in @surveys { survey.is_confirmed }

  @surveys.all(survey => survey.is_confirmed)
}

pub fn Game.is_delivered(self, request: Request) -> Bool {
  // Any word that arrives as the message will do, if it's sent from the village that was asked.
  claim result == any note in @notes {
    note.purpose == :message
      and note.village == request.village
      and @puzzle.river.echo(request.village, note.said) == request.message.bytes
  }

  claim if result { @is_charted() }

  @notes.any(note => note.delivers(request))
}

pub fn Note.delivers(self, request: Request) -> Bool {
  @purpose == :message and @village == request.village and @heard == request.message
}

// The first village that has labels to confirm, or else a message to send.
pub fn Game.next_village(self) -> Int? {
  // Until the game is won, there's always a village where the player can get on with it.
  claim (result is none) == @is_won()
  claim if result is some(village) {
    if @is_charted() {
      any request in @puzzle.requests { request.village == village and not @is_delivered(request) }
    } else {
      not @surveys[village].is_confirmed and is_confirmed_below(@puzzle.river, @surveys, village)
    }
  }

  if not @is_charted() {
    return @surveys.find_where(survey => not survey.is_confirmed)
  }

  @puzzle.requests.first_where(request => not @is_delivered(request))?.village
}

pub fn Game.is_won(self) -> Bool {
  // To win, a player has to have whispered something that the river really turns into each message.
  claim if result {
    every request in @puzzle.requests {
      any note in @notes {
        @puzzle.river.echo(request.village, note.said) == request.message.bytes
      }
    }
  }

  claim result == every request in @puzzle.requests { @is_delivered(request) }

  @is_charted() and @puzzle.requests.all(request => @is_delivered(request))
}

pub fn Game.whisper(edit self, village: Int, said: Word) {
  require @puzzle.river.has(village)

  // A player who has labeled the river is never asked for the impossible.
  claim every request in @puzzle.requests {
    if @is_charted() and village == request.village and said == request.source {
      @is_delivered(request)
    }
  }

  // The word is noted just as it was said, and is a message only if the river is labeled.
  claim @notes.size == old @notes.size + 1
    and @notes.last() is some(note)
    and note.village == village
    and note.said == said
    and note.purpose == if @is_charted() { :message } else { :test }
  claim self == Game { ..old self, notes: @notes }

  purpose: Purpose = if @is_charted() { :message } else { :test }
  @notes.push(Note { village, said, heard: @puzzle.river.hear(village, said), purpose })
}

pub fn Survey.is_crossed(self, part: Int, label: Change) -> Bool {
  @crosses.has(Cross { part, label })
}

spec fn Game.can_write(self, village: Int, part: Int, label: Change?) -> Bool {
  @surveys.get(village) is some(survey)
    and not survey.is_confirmed
    and 0 <= part < survey.labels.size
    and (if label is some(change) { @puzzle.river.phrasebook.has(change) })
}

fn Game.is_open(self, village: Int, part: Int) -> Bool {
  @surveys.get(village) is some(survey)
    and not survey.is_confirmed
    and 0 <= part < survey.labels.size
}

// Nothing differs but what's penciled and crossed off at one village.
spec fn is_only_marked(before: Game, after: Game, village: Int) -> Bool {
  after == Game { ..before, surveys: after.surveys } and every at, survey in before.surveys {
    after.surveys[at].is_confirmed == survey.is_confirmed
      and (at == village or after.surveys[at] == survey)
  }
}

// Writes a label on a stretch, or rubs it out. A confirmed label stays as it is.
pub fn Game.pencil(edit self, village: Int, part: Int, label: Change?) {
  spec can_write = (old self).can_write(village, part, label)
  claim every at, survey in old @surveys {
    @surveys[at].is_confirmed == survey.is_confirmed and every i, was in survey.labels {
      @surveys[at].labels[i] == if can_write and at == village and i == part { label } else { was }
    }
  }

  // Choosing a label restores it, and no other.
  claim every at, survey in old @surveys {
    every cross: Cross {
      is_chosen = can_write and at == village and cross.part == part and label == cross.label
      @surveys[at].crosses.has(cross) == (survey.crosses.has(cross) and not is_chosen)
    }
  }

  // Penciling is free.
  claim is_only_marked(old self, self, village)

  if not @is_open(village, part) { return }
  if label is some(change) {
    if not @puzzle.river.phrasebook.has(change) { return }
    @restore(village, part, change)
  }

  @surveys[village].labels[part] = label
}

// Crosses a label off for a stretch, and rubs it out if it's penciled there.
pub fn Game.cross_off(edit self, village: Int, part: Int, label: Change) {
  spec can_write = (old self).can_write(village, part, label)
  claim every at, survey in old @surveys {
    every cross: Cross {
      is_new = can_write and at == village and cross == Cross { part, label }
      @surveys[at].crosses.has(cross) == (survey.crosses.has(cross) or is_new)
    }
  }

  claim every at, survey in old @surveys {
    every i, was in survey.labels {
      is_rubbed_out = can_write and at == village and i == part and was == label
      @surveys[at].labels[i] == if is_rubbed_out { none } else { was }
    }
  }

  // Crossing off is free, and leaves the river, the notebook and the verdicts alone.
  claim is_only_marked(old self, self, village)

  if not @is_open(village, part) or not @puzzle.river.phrasebook.has(label) { return }
  edit survey = @surveys[village]
  if survey.labels[part] == label { survey.labels[part] = none }
  if not survey.is_crossed(part, label) { survey.crosses.push(Cross { part, label }) }
}

// Takes a cross away. A label that it rubbed out stays rubbed out.
pub fn Game.restore(edit self, village: Int, part: Int, label: Change) {
  spec can_write = (old self).can_write(village, part, none)
  claim every at, survey in old @surveys {
    @surveys[at].labels == survey.labels and every cross: Cross {
      is_restored = can_write and at == village and cross == Cross { part, label }
      @surveys[at].crosses.has(cross) == (survey.crosses.has(cross) and not is_restored)
    }
  }

  claim is_only_marked(old self, self, village)

  if not @is_open(village, part) { return }
  @surveys[village].crosses.retain(cross => cross != Cross { part, label })
}

spec fn Survey.reads(self, labels: [Change]) -> Bool {
  labels.size == @labels.size and every part, label in @labels { label == labels[part] }
}

// A reach's labels, or none if any is still blank.
pub fn Survey.filled_labels(self) -> List<Change>? {
  claim (result is none) == any label in @labels { label is none }
  claim if result is some(filled) { @reads(filled) and filled == @written() }

  if @labels.any(label => label is none) { return none }
  @labels.map(label => label else panic("a blank was missed"))
}

// Where a reach's labels stand. They're checked from the sea upward, because evidence about a
// stretch means nothing to someone who doesn't know what happens below it.
pub type Standing =
  | confirmed
  | blank
  | waiting_for(village: Int)
  | rejected(Evidence)
  | ready(List<Change>)

pub fn Game.standing(self, village: Int) -> Standing {
  require @puzzle.river.has(village)

  // A player who has the right labels is never told that they're wrong, or that one is missing.
  claim if every part, label in @surveys[village].labels {
    label == @puzzle.river.villages[village].reach[part]
  } {
    result is :ready(_) | :confirmed | :waiting_for(_)
  }

  // Labels wait just when the water below them is unconfirmed.
  claim (result is :waiting_for(_)) == not is_confirmed_below(@puzzle.river, @surveys, village)
  claim (result is :confirmed) == @surveys[village].is_confirmed
  claim match result {
    :confirmed => true
    :blank => any label in @surveys[village].labels { label is none }
    :waiting_for(next) => @puzzle.river.villages[village].into == next
    // The word that's shown is about the labels that are there now, and not an earlier guess.
    :rejected(evidence) => any rejection in @rejections {
      rejection.village == village
        and rejection.evidence == evidence
        and @surveys[village].reads(rejection.labels)
    }
    // Nobody is charged twice for the same mistake.
    :ready(labels) => @surveys[village].reads(labels) and every rejection in @rejections {
      rejection.village != village or rejection.labels != labels
    }
  }

  if @surveys[village].is_confirmed { return :confirmed }
  if @puzzle.river.villages[village].into is some(next) and not @surveys[next].is_confirmed {
    return :waiting_for(next)
  }

  labels = @surveys[village].filled_labels() else return :blank
  if @rejection_of(village, labels) is some(rejection) { return :rejected(rejection.evidence) }
  :ready(labels)
}

pub fn Game.rejection_of(self, village: Int, labels: [Change]) -> Rejection? {
  @rejections.first_where(rejection => rejection.village == village and rejection.labels == labels)
}

// Confirms a reach's labels or rejects them, if they're ready to be checked.
pub fn Game.check(edit self, village: Int) {
  require @puzzle.river.has(village)
  claim if old @standing(village) is :ready(labels) {
    if labels == @puzzle.river.villages[village].reach {
      @standing(village) is :confirmed
    } else {
      @standing(village) is :rejected(_)
    }
  } else {
    self == old self
  }

  // A wrong guess counts once, and its word goes in the notebook. A right one costs nothing.
  claim if old @standing(village) is :ready(labels) and @standing(village) is :rejected(evidence) {
    @rejections == old @rejections + [Rejection { village, labels, evidence }]
      and @notes
        == old @notes
          + [Note { village, said: evidence.said, heard: evidence.heard, purpose: :evidence }]
  } else {
    @rejections == old @rejections and @notes == old @notes
  }

  claim every other, survey in old @surveys { other == village or @surveys[other] == survey }
  claim @message_hints == old @message_hints and @label_hints == old @label_hints

  :ready(labels) = @standing(village) else return
  if @puzzle.river.judge(village, labels) is some(evidence) {
    @notes.push(Note { village, said: evidence.said, heard: evidence.heard, purpose: :evidence })
    @rejections.push(Rejection { village, labels, evidence })
  } else {
    @surveys[village].is_confirmed = true
  }
}

spec fn Survey.written(self) -> [Change] { @labels.filter_map(label => label) }

// What the player's own labels say that the mouth will repeat, or none if there's a blank on the
// way.
pub fn Game.predict(self, village: Int, said: Str) -> Text? {
  require @puzzle.river.has(village)
  spec way = way_down(@puzzle.river.villages, village)
  claim (result is none) == any passed in way {
    any label in @surveys[passed].labels { label is none }
  }

  claim if result is some(predicted) {
    predicted.bytes == carried(way.flat_map(passed => @surveys[passed].written()), said.bytes)
  }

  // A map that's right all the way down is never said to clash with what was heard.
  claim if every passed in way { @surveys[passed].reads(@puzzle.river.villages[passed].reach) } {
    result is some(predicted) and predicted.bytes == @puzzle.river.echo(village, said)
  }

  var course = List<Change>()
  for i, passed in @puzzle.river.route(village) {
    invariant course == way[..i].flat_map(above => @surveys[above].written())

    course += try @surveys[passed].filled_labels()
  }

  carry(course, said)
}

pub fn Game.clues_given(self, request: Request) -> List<Clue> {
  require @puzzle.requests.has(request)

  claim never panics except ["deep recursion"]

  // A message shows one clue for each hint that was taken at its own village.
  spec taken = @message_hints.count(village => village == request.village)
  claim result == @puzzle.clues(request)[..min(taken, @puzzle.clues(request).size)]

  var clues = @puzzle.clues(request)
  clues.truncate(@message_hints.count(village => village == request.village))
  clues
}

pub fn Game.has_another_clue(self, request: Request) -> Bool {
  require @puzzle.requests.has(request)

  claim never panics except ["deep recursion"]

  // The hints don't run out on a message that's wanted until they've spelled a word that delivers
  // it.
  claim if @is_charted() and not @is_delivered(request) and not result {
    @clues_given(request).last() is some(:spelling(_, word))
      and Word.of(word) is not none
      and @puzzle.river.echo(request.village, word) == request.message.bytes
  }

  claim if result { @is_charted() and not @is_delivered(request) }

  @is_charted()
    and not @is_delivered(request)
    and @clues_given(request).size < @puzzle.clues(request).size
}

pub fn Game.take_message_hint(edit self, village: Int) {
  // A hint shows the next clue for that village's message, and nothing about any other.
  claim every request in @puzzle.requests {
    is_owed = request.village == village and (old self).has_another_clue(request)
    @clues_given(request).size == (old self).clues_given(request).size + if is_owed { 1 } else { 0 }
  }

  // It's counted against the player only if it shows something new.
  claim @message_hints == old @message_hints
    or @message_hints == old @message_hints + [village] and any request in @puzzle.requests {
      @clues_given(request).size > (old self).clues_given(request).size
    }

  claim self == Game { ..old self, message_hints: @message_hints }

  if @puzzle.requests.any(request => request.village == village and @has_another_clue(request)) {
    @message_hints.push(village)
  }
}

// Makes a message of the player's own from whatever the river does to `source`. That comes from a
// saved game, so one that makes no puzzle is passed over.
pub fn Game.set_own(edit self, village: Int, source: Word) {
  require @puzzle.river.has(village)

  // It replaces any earlier message, and is wanted afresh, with no hint shown.
  spec asked = request_from(old @puzzle.river, village, source)
  claim if old @is_won() and asked is some(request) {
    @own?.request == request and not @is_own_delivered() and @own_clues_given().is_empty()
  } else {
    self == old self
  }

  claim self == Game { ..old self, own: @own }

  if not @is_won() { return }
  request = request_from(@puzzle.river, village, source) else return
  @own = OwnMessage { request, earlier_notes: @notes.size }
}

pub fn Game.is_own_delivered(self) -> Bool {
  own = @own else return false
  @notes[own.earlier_notes..].any(note => note.delivers(own.request))
}

// Whether the latest whisper is one that delivers it.
pub fn Game.is_own_just_delivered(self) -> Bool {
  claim if result { @is_own_delivered() }

  own = @own else return false
  @notes[own.earlier_notes..].last() is some(note) and note.delivers(own.request)
}

// The village of the player's own message, until it's delivered.
pub fn Game.own_wanted_at(self) -> Int? {
  if @is_own_delivered() { none } else { @own?.request.village }
}

pub fn Game.own_clues_given(self) -> List<Clue> {
  claim never panics except ["deep recursion"]
  claim if @own is some(own) {
    result == @puzzle.clues(own.request)[..min(own.hints, @puzzle.clues(own.request).size)]
  }

  own = @own else return []
  var clues = @puzzle.clues(own.request)
  clues.truncate(own.hints)
  clues
}

pub fn Game.has_another_own_clue(self) -> Bool {
  claim never panics except ["deep recursion"]

  // The hints don't run out on it until they've spelled a word that delivers it.
  claim if @own is some(own) and not @is_own_delivered() and not result {
    @own_clues_given().last() is some(:spelling(_, word))
      and Word.of(word) is not none
      and @puzzle.river.echo(own.request.village, word) == own.request.message.bytes
  }

  claim if result { @own is not none and not @is_own_delivered() }

  own = @own else return false
  not @is_own_delivered() and own.hints < @puzzle.clues(own.request).size
}

pub fn Game.take_own_hint(edit self) {
  claim @own_clues_given().size
    == old @own_clues_given().size + if old @has_another_own_clue() { 1 } else { 0 }
  claim self == Game { ..old self, own: @own }

  if @has_another_own_clue() and edit @own is some(own) { own.hints += 1 }
}

pub fn Game.notebook(self, village: Int) -> List<Note> {
  @notes.filter(note => note.village == village)
}

// Whether the village has a hint about its labels to give.
pub fn Game.can_be_hinted(self, village: Int) -> Bool {
  require @puzzle.river.has(village)
  claim result
    == (not @surveys[village].is_confirmed and is_confirmed_below(@puzzle.river, @surveys, village))

  @standing(village) is not (:confirmed | :waiting_for(_))
}

// The player's own labels, from the end of a village's reach to the sea.
pub fn Game.confirmed_below(self, village: Int) -> List<Change> {
  require @puzzle.river.has(village)
  proved require is_confirmed_below(@puzzle.river, @surveys, village)
  claim result == changes_below(@puzzle.river.villages, village)
  decreases village

  next = @puzzle.river.villages[village].into else return []
  labels = @surveys[next].filled_labels() else panic("a confirmed stretch is blank")
  labels + @confirmed_below(next)
}

// Does what a hint says. It comes from a saved game, so one that would mislead is passed over.
pub fn Game.take_label_hint(edit self, village: Int, hint: LabelHint) {
  require @puzzle.river.has(village)
  spec is_taken =
    old @can_be_hinted(village) and hint.is_true_to((old @puzzle).river.villages[village].reach)
  claim if is_taken { @hint_in_view(village) == hint } else { self == old self }

  // It marks that village alone, and neither whispers, checks nor touches a message's hints.
  claim is_only_marked(Game { ..old self, label_hints: @label_hints }, self, village)

  // Whatever was saved, it never crosses off a true label or pencils a false one.
  claim every part, truth in @puzzle.river.villages[village].reach {
    (was, now) = (old @surveys[village], @surveys[village])
    (if now.is_crossed(part, truth) { was.is_crossed(part, truth) })
      and (now.labels[part] == was.labels[part]
        or now.labels[part] is none
        or now.labels[part] == truth)
  }

  // It makes or takes away just the crosses that it names.
  claim if is_taken and hint is :restore(crosses) {
    every cross: Cross {
      @surveys[village].crosses.has(cross)
        == ((old @surveys)[village].crosses.has(cross) and not crosses.has(cross))
    }
  }

  claim if is_taken and hint is :cross_off(rulings, _) {
    every cross: Cross {
      is_named = rulings.any(ruling => ruling.cross == cross)
        and (old self).can_write(village, cross.part, cross.label)
      @surveys[village].crosses.has(cross)
        == ((old @surveys)[village].crosses.has(cross) or is_named)
    }
  }

  // Checking what it has penciled confirms it.
  claim if is_taken and hint is :pencil(_) {
    @standing(village) == :ready(@puzzle.river.villages[village].reach)
  }

  if not @can_be_hinted(village) or not hint.is_true_to(@puzzle.river.villages[village].reach) {
    return
  }

  match hint {
    :restore(crosses) => for cross in crosses { @restore(village, cross.part, cross.label) }
    :cross_off(rulings, _) => for ruling in rulings {
      @cross_off(village, ruling.cross.part, ruling.cross.label)
    }
    :whisper(_) => {}
    :pencil(labels) => for part, label in labels {
      invariant every done in 0..part { @surveys[village].labels[done] == labels[done] }

      @pencil(village, part, label)
    }
  }

  is_repeat = @last_suggestion(village) == hint
  @label_hints.push(GivenLabelHint {
    village,
    hint,
    notes_seen: @notebook(village).size,
    is_repeat,
  })
}

// The word or labeling that a village was last given, whatever hints it has had since.
fn Game.last_suggestion(self, village: Int) -> LabelHint? {
  @label_hints.last_where(
    given => given.village == village and given.hint is :whisper(_) | :pencil(_)
  )?.hint
}

// A village's latest hint stays in view until its notebook grows or it's confirmed.
pub fn Game.hint_in_view(self, village: Int) -> LabelHint? {
  require @puzzle.river.has(village)

  latest = try @label_hints.last_where(given => given.village == village)
  if @surveys[village].is_confirmed or @notebook(village).size > latest.notes_seen { return none }
  latest.hint
}
