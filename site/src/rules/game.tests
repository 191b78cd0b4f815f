import ./puzzle { two_messages }

// Pencils in a village's labels, right or wrong, and checks them.
pub fn guess(edit game: Game, village: Int, labels: [Change]) {
  for part, label in labels { game.pencil(village, part, label) }
  game.check(village)
}

pub fn truly_labeled(puzzle: Puzzle) -> Game {
  var game = Game(puzzle)
  for number, village in puzzle.river.villages { guess(edit game, number, village.reach) }

  game
}

pub fn charted_game() -> Game { truly_labeled(two_messages()) }
