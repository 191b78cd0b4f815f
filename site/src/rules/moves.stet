// The page keeps only the moves that were made, and works the game out from them. So whatever the
// list holds, the game keeps its rules.
import json { Json }
import ./change { Change }
import ./game { Game }
import ./label_hint { LabelHint }
import ./puzzle { Puzzle }
import ./score { hints_used, later_whispers_are_free, stars_won, whisper_allowance, whispers_used }
import ./word { Word }

// The names of these cases are in saved games.
pub type Move =
  | whisper(village: Int, said: Word)
  | pencil(village: Int, part: Int, label: Change?)
  | check(village: Int)
  // This is a hint about the message that the ship wants from a village.
  | hint(village: Int)
  | cross_off(village: Int, part: Int, label: Change)
  | restore(village: Int, part: Int, label: Change)
  // This has what the hint said, since working each one out again would slow every later move.
  | label_hint(village: Int, hint: LabelHint)
  // This has a word that arrives as the message, so that replaying never has to search for one.
  | own_message(village: Int, source: Word)
  | own_hint

pub Move is Json

// A move at a village that the river doesn't have is passed over.
pub fn replay(puzzle: Puzzle, moves: [Move]) -> Game {
  claim result.puzzle == puzzle

  // Whatever was saved, a game comes of it. The recursion is one call for each village on the way.
  claim never panics except ["deep recursion"]
  claim terminates

  // The notebook has the words that were whispered, in order, and apart from evidence no others.
  claim result.notes
      .filter(note => note.purpose != :evidence)
      .map(note => Move.whisper(note.village, note.said))
    == moves.filter(move => move is :whisper(village, _) and puzzle.river.has(village))

  var game = Game(puzzle)
  for move in moves { make(edit game, move) }

  game
}

fn make(edit game: Game, move: Move) {
  // No move after the win changes the score, and a message of the player's own never does.
  claim if old game.is_won() or move is :own_message(_, _) | :own_hint {
    has_same_score(old game, game)
  }

  // That message stands until another is set, and is delivered by just the words that arrive as it
  // from its village in the meantime.
  claim if move is not :own_message(_, _) {
    game.own?.request == (old game).own?.request
      and game.is_own_delivered() == (old game.is_own_delivered() or delivers_own(old game, move))
  }

  claim if move is :own_message(_, _) { game == old game or not game.is_own_delivered() }

  // It has just been delivered from each such word until the next whisper, or until it's set again.
  claim match move {
    :whisper(village, _) if game.puzzle.river.has(village) =>
      game.is_own_just_delivered() == delivers_own(old game, move)
    :own_message(_, _) => game == old game or not game.is_own_just_delivered()
    else => game.is_own_just_delivered() == old game.is_own_just_delivered()
  }

  spec before = game
  match move {
    :whisper(village, said) if game.puzzle.river.has(village) => game.whisper(village, said)
    :check(village) if game.puzzle.river.has(village) => game.check(village)
    :pencil(village, part, label) => game.pencil(village, part, label)
    :hint(village) => game.take_message_hint(:ship(village))
    :cross_off(village, part, label) => game.cross_off(village, part, label)
    :restore(village, part, label) => game.restore(village, part, label)
    :label_hint(village, hint) if game.puzzle.river.has(village) =>
      game.take_label_hint(village, hint)
    :own_message(village, source) if game.puzzle.river.has(village) => game.set_own(village, source)
    :own_hint => game.take_message_hint(:own)
    else => {}
  }

  proof if before.is_won() { later_whispers_are_free(before, game) }
}

spec fn has_same_score(before: Game, after: Game) -> Bool {
  after.is_won() == before.is_won()
    and after.rejections == before.rejections
    and whispers_used(after) == whispers_used(before)
    and whisper_allowance(after) == whisper_allowance(before)
    and hints_used(after) == hints_used(before)
    and stars_won(after) == stars_won(before)
}

spec fn delivers_own(game: Game, move: Move) -> Bool {
  game.own is some(own)
    and move is :whisper(village, said)
    and village == own.request.village
    and game.puzzle.river.echo(village, said) == own.request.message.bytes
}
