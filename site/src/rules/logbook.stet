// What's kept between visits. Each river is filed under its name in the page's address.
import json { Json, RawJson }
import ./label_hint { next_hint }
import ./moves { Move, replay }
import ./puzzle { Puzzle }
import ./score { stars_won }

pub type Logbook {
  moves: Map<Text, List<Move>> = Map(),
  pub readonly best_stars: Map<Text, Int> = Map(),
}
  // Playing a river again can't lose the stars that it has earned.
  claim every method { keeps_stars(old self, self) }

spec fn keeps_stars(before: Logbook, after: Logbook) -> Bool {
  every name, stars in before.best_stars {
    after.best_stars.get(name) is some(best) and best >= stars
  }
}

pub Logbook is Json

pub fn Logbook.new() -> Logbook { Logbook {} }

// A saved logbook whose games and scores have yet to be read.
data Outline is Json { moves: Map<Text, RawJson> = Map(), best_stars: Map<Text, RawJson> = Map() }

// The next move saves this over the text, which a later version may have written. So a part that
// can't be read is passed over by itself, and doesn't take the other rivers with it.
pub fn Logbook.read(text: Str) -> Logbook? {
  if json.try_decode<Logbook>(text) is some(whole) { return whole }

  outline = try json.try_decode<Outline>(text)
  var logbook = Logbook()
  for river, game in outline.moves {
    moves = json.try_decode<List<RawJson>>(game.text()) else continue
    logbook.moves[river] = moves.filter_map(move => json.try_decode<Move>(move.text()))
  }

  for river, stars in outline.best_stars {
    logbook.best_stars[river] = json.try_decode<Int>(stars.text()) else continue
  }

  logbook
}

pub fn Logbook.moves_on(self, river: Str) -> List<Move> { @moves.get(river) else [] }

pub fn Logbook.record(edit self, river: Str, puzzle: Puzzle, move: Move) {
  // The move is added to its own river's game, and no other river is touched.
  claim @moves_on(river) == (old self).moves_on(river) + [move]
  claim every other: Text {
    other == river
      or @moves.get(other) == (old @moves).get(other)
        and @best_stars.get(other) == (old @best_stars).get(other)
  }

  // Stars come only from a game that's won, and the better of the two scores is kept.
  claim @best_stars.get(river)
    == match (stars_won(replay(puzzle, @moves_on(river))), (old @best_stars).get(river)) {
      (some(stars), some(best)) => some(max(stars, best))
      (some(stars), none) => some(stars)
      (none, best) => best
    }

  @moves.get_or_insert(river, []).push(move)
  if stars_won(replay(puzzle, @moves_on(river))) is some(stars) {
    @best_stars[river] = max(stars, @best_stars.get(river) else stars)
  }
}

// The hint is worked out from the game that it's added to, which another tab may have moved on.
pub fn Logbook.record_label_hint(edit self, river: Str, puzzle: Puzzle, village: Int) {
  require puzzle.river.has(village)

  hint = next_hint(replay(puzzle, @moves_on(river)), village) else return
  @record(river, puzzle, :label_hint(village, hint))
}

pub fn Logbook.start_over(edit self, river: Str) {
  claim identical(@best_stars, old @best_stars)
  claim @moves_on(river).is_empty()
  claim every other: Text {
    other == river or @moves.get(other) == (old @moves).get(other)
  }

  _ = @moves.swap_remove(river)
}

// Takes in what other tabs have done to the saved logbook, which was `before` and is `now`.
pub fn Logbook.catch_up(edit self, before: Logbook, now: Logbook) {
  // A game that they've changed or started over is taken as they left it. Any other stays as it is
  // here, with the moves that couldn't be saved.
  claim every river: Text {
    is_changed = now.moves_on(river) != before.moves_on(river)
    @moves_on(river) == if is_changed { now.moves_on(river) } else { (old self).moves_on(river) }
  }

  // Nobody loses a star, and none is made up.
  claim keeps_stars(now, self)
  claim every river, stars in @best_stars {
    now.best_stars.get(river) == stars or (old @best_stars).get(river) == stars
  }

  for river, stars in now.best_stars {
    invariant @moves == old @moves and every done, won in now.best_stars {
      _rest.has(done) or @best_stars.get(done) is some(best) and best >= won
    }

    @best_stars[river] = max(stars, @best_stars.get(river) else stars)
  }

  rivers = before.moves.keys() + now.moves.keys()
  for i, river in rivers {
    invariant every name: Text {
      is_taken = rivers[..i].has(name) and now.moves_on(name) != before.moves_on(name)
      @moves_on(name) == if is_taken { now.moves_on(name) } else { (old self).moves_on(name) }
    }

    if now.moves_on(river) != before.moves_on(river) { @moves[river] = now.moves_on(river) }
  }
}
