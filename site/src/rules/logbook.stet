// What's kept between visits. Each river is filed under its name in the page's address.
import json { Json }
import ./moves { Move, replay }
import ./puzzle { Puzzle }
import ./score { stars_won }

pub data Logbook { moves: Map<Text, List<Move>> = Map(), best_stars: Map<Text, Int> = Map() }
pub Logbook is Json

pub fn Logbook.moves_on(self, river: Str) -> List<Move> { @moves.get(river) else [] }

pub fn Logbook.record(edit self, river: Str, puzzle: Puzzle, move: Move) {
  // Playing a river again can't lose the stars that it has earned.
  claim every name, stars in old @best_stars {
    @best_stars.get(name) is some(best) and best >= stars
  }

  @moves.get_or_insert(river, []).push(move)
  if stars_won(replay(puzzle, @moves_on(river))) is some(stars) {
    @best_stars[river] = max(stars, @best_stars.get(river) else stars)
  }
}

pub fn Logbook.start_over(edit self, river: Str) {
  claim identical(@best_stars, old @best_stars)

  _ = @moves.swap_remove(river)
}
