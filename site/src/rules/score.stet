// The three stars that a river can earn.
import ./game { Game, Note }
import ./puzzle { Request }

pub type Star = no_rejections | few_whispers | no_hints

// A careful player needs about two whispers for each stretch, and two for each message.
pub fn whisper_allowance(game: Game) -> Int {
  2 * (game.puzzle.river.villages.sum(village => village.reach.size) + game.puzzle.requests.size)
}

spec fn delivers_all(notes: [Note], requests: [Request]) -> Bool {
  every request in requests {
    any note in notes { note.delivers(request) }
  }
}

// The word that comes with a rejection is free, and so is any whisper after the game is won.
pub fn whispers_used(game: Game) -> Int {
  claim if not game.is_won() {
    result == game.notes.count(note => note.purpose != :evidence)
  }

  // The count stops at the whisper that won.
  claim every last in 0..game.notes.size {
    if delivers_all(game.notes[..last + 1], game.puzzle.requests)
        and not delivers_all(game.notes[..last], game.puzzle.requests) {
      result == game.notes[..last + 1].count(note => note.purpose != :evidence)
    }
  }

  deliveries = game.puzzle.requests.filter_map(request => {
    game.notes.find_where(note => note.delivers(request))
  })

  counted = if game.is_won() and deliveries.max() is some(last) {
    last + 1
  } else {
    game.notes.size
  }

  game.notes[..counted].count(note => note.purpose != :evidence)
}

pub proof fn later_whispers_are_free(won: Game, later: Game) {
  require won.is_won() and later.is_won() and later.puzzle == won.puzzle
  require later.notes.starts_with(won.notes)
  claim whispers_used(later) == whispers_used(won)

  prove every request in won.puzzle.requests {
    won.notes.find_where(note => note.delivers(request)) is not none
  }

  prove every request in won.puzzle.requests {
    later.notes.find_where(note => note.delivers(request))
      == won.notes.find_where(note => note.delivers(request))
  }

  spec before =
    won.puzzle.requests.filter_map(request => won.notes.find_where(note => note.delivers(request)))
  spec after = later.puzzle.requests.filter_map(
    request => later.notes.find_where(note => note.delivers(request))
  )
  prove before == after
  prove before.max() is some(last)
    and 0 <= last < won.notes.size
    and later.notes[..last + 1] == won.notes[..last + 1]
}

// A hint is free if it's about a message of the player's own, or only repeats a word or a labeling.
pub fn hints_used(game: Game) -> Int {
  game.ship_hints().size + game.label_hints.count(given => not given.is_repeat)
}

// Whether a star has been earned, or in an unfinished game still could be.
pub fn is_shining(game: Game, star: Star) -> Bool {
  match star {
    :no_rejections => game.rejections.is_empty()
    :few_whispers => whispers_used(game) <= whisper_allowance(game)
    :no_hints => hints_used(game) == 0
  }
}

// Returns none until the game is won.
pub fn stars_won(game: Game) -> Int? {
  spec stretches = game.puzzle.river.villages.sum(village => village.reach.size)
  spec earned = [
    game.rejections.size == 0,
    game.ship_hints().size == 0 and every given in game.label_hints { given.is_repeat },
    whispers_used(game) <= 2 * stretches + 2 * game.puzzle.requests.size,
  ]
  claim (result is not none) == game.is_won()
  claim if result is some(stars) { stars == earned.count(is_earned => is_earned) }

  if game.is_won() { Star.all.count(star => is_shining(game, star)) } else { none }
}
