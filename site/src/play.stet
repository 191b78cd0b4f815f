// The state of the game that's being played.
import storage
import ./rules/logbook { Logbook }
import ./map/chart { Chart }
import ./rules/atlas { Level }
import ./rules/change { Change }
import ./rules/river { Stretch }
import ./rules/moves { Move, replay }
import ./rules/word { Word }

pub live plan = Level.prattle.plan()
live puzzle = @plan.puzzle()
pub live river = @puzzle.river
pub live layout = Chart(@river, 1)

pub live river_name: Text = Level.prattle.name

live logbook = storage.slot("logbook", Logbook {}, on.outside_change: land())
live history = @logbook.value.moves_on(@river_name)
pub live has_begun = not @history.is_empty()

// A whisper is saved at once, but the game leaves it out until it has floated down to the sea.
pub live game = replay(@puzzle, @history[..@moves_landed])
live moves_landed = min(@voyage?.earlier_moves else @history.size, @history.size)

pub data Voyage { village: Int, said: Word, earlier_moves: Size }
pub var voyage: Voyage? = none

// How many stretches the voyage has covered.
pub var drifted = 0.0

// The village where the player is standing.
pub var village = 0

pub live notes_here = @game.notes.filter(note => note.village == @village)

pub fn label_of(stretch: Stretch) -> Change? { @game.surveys[stretch.village].labels[stretch.part] }

pub fn pencil(stretch: Stretch, label: Change?) {
  make(:pencil(stretch.village, stretch.part, label))
}

pub fn name_of(number: Int) -> Text { @river.villages[number].name }

pub fn go_to(number: Int) { @village = number }

// Goes to a village, ready to type. A touch screen's keyboard would hide the map, so it isn't
// raised.
pub fn walk_to(number: Int) {
  @village = number
  if not Window.matches_media("(pointer: coarse)") { Window.focus("word") }
}

// Confirming the last label takes the player to the first message.
pub fn check() {
  make(:check(@village))
  if @game.is_charted() and @game.next_request() is some(first) { walk_to(first.village) }
}

pub fn ask_for_hint() { make(:hint(@village)) }

pub fn whisper(said: Word) {
  earlier_moves = @history.size
  make(:whisper(@village, said))
  if not Window.matches_media("(prefers-reduced-motion: reduce)") {
    float(Voyage { village: @village, said, earlier_moves })
  }
}

// A new move doesn't wait for a word that's still afloat, which arrives at once.
fn make(move: Move) {
  land()
  (name, played) = (@river_name, @puzzle)
  @logbook.change(it => it.record(name, played, move))
}

pub fn start_over(name: Str) {
  land()
  @logbook.change(it => it.start_over(name))
  @village = 0
}

fn land() {
  float.stop()
  @voyage = none
}

action float(voyage: Voyage) {
  restart if running

  @voyage = voyage
  @drifted = 0.0
  length = F64(@river.course(voyage.village).size)

  // A long river runs faster, so that no voyage tries the player's patience.
  milliseconds = 700.0 + 350.0 * length
  start = await Window.next_frame()
  while @drifted < length {
    now = await Window.next_frame()
    @drifted = min((now - start) / milliseconds, 1.0) * length
  }

  @voyage = none
}
