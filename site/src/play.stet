// The state of the game that's being played.
import ./map/chart { Chart }
import ./rules/atlas { Level }
import ./rules/moves { Move, replay }
import ./rules/word { Word }

pub live plan = Level.prattle.plan()
live puzzle = @plan.puzzle()
pub live river = @puzzle.river
pub live layout = Chart(@river, 1)

var history: List<Move> = []
pub live game = replay(@puzzle, @history)

// The village where the player is standing.
pub var village = 0

pub fn name_of(number: Int) -> Text { @river.villages[number].name }

pub fn go_to(number: Int) { @village = number }

pub fn whisper(said: Word) { @history.push(:whisper(@village, said)) }
