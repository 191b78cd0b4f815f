// The state of the game that's being played.
import locale
import router
import time { Date }
import ./map/chart { Chart }
import ./rules/change { Change }
import ./rules/game { MessageId }
import ./rules/logbook { Logbook }
import ./rules/moves { Move, replay }
import ./rules/own_message { find_own_source }
import ./rules/puzzle { Puzzle }
import ./rules/river { Stretch }
import ./rules/river_id { RiverId, suggest }
import ./rules/word { Word }
import ./saving { saved_logbook }
import ./voice

// Another tab's move makes a word that's afloat arrive at once, as one of this tab's does.
live saved = saved_logbook(on.outside_change: land())
pub live logbook = @saved.logbook

pub var id: RiverId = addressed_river()
pub live river_name = @id.name()
pub live plan = @id.plan()
live puzzle = @plan.puzzle()
pub live river = @puzzle.river
pub live layout = Chart(@river, @id.seed())

live history = @logbook.moves_on(@river_name)
pub live has_begun = not @history.is_empty()

// A whisper is saved at once, but the game leaves it out until it has floated down to the sea.
pub live game = replay(@puzzle, @history[..@moves_landed])
live moves_landed = min(@voyage?.earlier_moves else @history.size, @history.size)

// The village where the player is standing.
pub var village = 0
pub live notes_here = @game.notebook(@village)

// The stretch that the phrasebook is open for.
pub var phrasebook_stretch: Stretch? = none

pub data Voyage { village: Int, said: Word, earlier_moves: Size }
pub var voyage: Voyage? = none

// How many stretches the voyage has covered.
pub var drifted = 0.0

pub fn today() -> Date {
  locale.local_date(Clock.now()) else panic("the clock is beyond the calendar")
}

fn addressed_river() -> RiverId {
  RiverId.from_name(router.query("river") else "") else suggest(@logbook, today())
}

// Everything that refers to the old river is dropped in the same step in which the new one opens.
// The address is then made to name the river, so that it can be reloaded or shared.
task follow_address {
  restart on router.url

  land()
  @phrasebook_stretch = none
  @id = addressed_river()
  @village = @game.next_village() else @game.own_wanted_at() else 0
  if router.query("river") != @river_name { router.replace("?river={@river_name}") }
}

pub fn name_of(number: Int) -> Text { @river.villages[number].name }

pub fn label_of(stretch: Stretch) -> Change? { @game.surveys[stretch.village].labels[stretch.part] }

pub fn is_crossed(stretch: Stretch, label: Change) -> Bool {
  @game.surveys[stretch.village].is_crossed(stretch.part, label)
}

pub fn go_to(number: Int) { @village = number }

// Goes to a village, ready to type. A touch screen's keyboard would hide the map, so it isn't
// raised.
pub fn walk_to(number: Int) {
  @village = number
  if not Window.matches_media("(pointer: coarse)") { Window.focus("word") }
}

// A confirmed label can't be changed, so asking for one only takes the player to its village.
pub fn open_phrasebook(stretch: Stretch) {
  @village = stretch.village
  if not @game.surveys[stretch.village].is_confirmed { @phrasebook_stretch = stretch }
}

pub fn close_phrasebook() { @phrasebook_stretch = none }

pub fn pencil(stretch: Stretch, label: Change?) {
  make(:pencil(stretch.village, stretch.part, label))
  close_phrasebook()
}

pub fn toggle_cross(stretch: Stretch, label: Change) {
  if is_crossed(stretch, label) {
    make(:restore(stretch.village, stretch.part, label))
  } else {
    make(:cross_off(stretch.village, stretch.part, label))
  }
}

// Confirming the last label takes the player to the first message.
pub fn check() {
  make(:check(@village))
  if @game.is_charted() and @game.next_village() is some(next) { walk_to(next) }
}

pub fn ask_for_message_hint(message: MessageId) {
  match message {
    :ship(village) => make(:hint(village))
    :own => make(:own_hint)
  }
}

pub fn ask_for_label_hint() {
  asked = @village
  record((book, name, played) => book.record_label_hint(name, played, asked))
}

// Fails with a Refusal, and makes no move, if the message is no puzzle from this village.
pub fn set_own_message(message: Word) {
  make(:own_message(@village, find_own_source(@river, @village, message)))
}

pub fn whisper(said: Word) {
  earlier_moves = @history.size
  make(:whisper(@village, said))
  float(Voyage { village: @village, said, earlier_moves })
}

pub fn start_over(name: Str) {
  land()
  @saved.change(book => book.start_over(name))
  @village = 0
}

fn make(move: Move) {
  record((book, name, played) => book.record(name, played, move))
}

// Adds a move to this river's game. It doesn't wait for a word that's afloat, which arrives at
// once. `add` can't read a var, so it's handed the river's name and its puzzle.
fn record(add: pure fn(edit Logbook, Str, Puzzle)) {
  land()
  (name, played) = (@river_name, @puzzle)
  @saved.change(book => add(edit book, name, played))
}

fn land() {
  float.stop()
  @voyage = none
}

action float(voyage: Voyage) {
  restart if running

  @voyage = voyage
  if not Window.matches_media("(prefers-reduced-motion: reduce)") {
    await drift(F64(@river.course(voyage.village).size))
  }

  @voyage = none
  voice.repeat(@river.hear(voyage.village, voyage.said))
}

// A long river runs faster, so that no voyage tries the player's patience.
fn drift(stretches: F64) {
  milliseconds = 700.0 + 350.0 * stretches
  @drifted = 0.0
  start = await Window.next_frame()
  while @drifted < stretches {
    now = await Window.next_frame()
    @drifted = min((now - start) / milliseconds, 1.0) * stretches
  }
}
