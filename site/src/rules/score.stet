// The three stars that a river can earn.
import ./game { Game }

pub type Star = no_rejections | few_whispers | no_hints

// A careful player needs about two whispers for each stretch, and two for each message.
pub fn whisper_allowance(game: Game) -> Int {
  2 * (game.puzzle.river.villages.sum(village => village.reach.size) + game.puzzle.requests.size)
}

// The word that comes with a rejection is free, and so is any whisper after the game is won.
pub fn whispers_used(game: Game) -> Int {
  deliveries = game.puzzle.requests.filter_map(request => {
    game.notes.find_where(note => note.delivers(request))
  })

  counted = if game.is_won() and deliveries.max() is some(last) {
    last + 1
  } else {
    game.notes.size
  }

  game.notes[..counted].count(note => note.purpose != :evidence)
}

// Whether a star has been earned, or in an unfinished game still could be.
pub fn is_shining(game: Game, star: Star) -> Bool {
  match star {
    :no_rejections => game.rejections.is_empty()
    :few_whispers => whispers_used(game) <= whisper_allowance(game)
    :no_hints => game.hints.is_empty()
  }
}

// Returns none until the game is won.
pub fn stars_won(game: Game) -> Int? {
  if game.is_won() { Star.all.count(star => is_shining(game, star)) } else { none }
}
