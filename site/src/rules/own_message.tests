import ./atlas { Level }
import ./game { Game, truly_labeled }
import ./moves { Move, replay }
import ./river_id { RiverId }
import ./score { hints_used, stars_won, whispers_used }

// On The Prattle, Earshot (1) drops a last vowel, Natterby (2) softens, and Chinwag (0) drops h.
const prattle = Level.prattle.plan().puzzle()

const winning_moves: List<Move> = [
  :pencil(0, 0, :hushing), :check(0),
  :pencil(1, 0, :clipping), :check(1),
  :pencil(2, 0, :softening), :check(2),
  :whisper(1, "moreo"), :whisper(2, "wather"),
]

fn after_winning(moves: [Move]) -> Game { replay(prattle, winning_moves + moves) }

expect find_own_source(prattle.river, 1, "kate") == "katea"
expect find_own_source(prattle.river, 2, "potato") == "pohtahto"
expect find_own_source(prattle.river, 1, "tom") fails Refusal.gets_through
expect find_own_source(prattle.river, 2, "kim") fails Refusal.gets_through
expect find_own_source(prattle.river, each(0..3), "hannah") fails Refusal.out_of_reach
expect find_own_source(prattle.river, 1, "evangelina") fails Refusal.out_of_reach

test "a source keeps the message's letters, where the river would let it change them" {
  expect find_own_source(Level.babble.plan().puzzle().river, 3, "keep") == "kaep"
}

test "no message can be set before the river is won" {
  early = winning_moves[..winning_moves.size - 1]
  expect replay(prattle, early + [:own_message(1, "katea"), :own_hint]) == replay(prattle, early)
}

test "a saved message that makes no puzzle leaves the earlier one standing" {
  earlier: List<Move> = [:own_message(1, "katea"), :own_hint]
  (village, source) = each<(Int, Word)>((1, "toma"), (1, "ha"), (3, "annao"))
  expect after_winning(earlier + [:own_message(village, source)]) == after_winning(earlier)
}

test "hints are given one at a time, and only while they can help" {
  expect after_winning([:own_hint]) == after_winning([])
  var game = after_winning([:own_message(2, "pehter"), :own_hint])
  expect game.clues_given(:own) == [:nudge(:hushing)]
  for _ in 0..5 { game.take_message_hint(:own) }
  expect game.clues_given(:own) == [:nudge(:hushing), :spelling(:hushing, "pehter")]
  expect game.message_hints == [:own, :own] and hints_used(game) == 0

  delivered = after_winning([:own_message(2, "pehter"), :whisper(2, "pether"), :own_hint])
  expect delivered.clues_given(:own).is_empty()
}

test "setting a message takes away the earlier one's hints, and leaves the ship's" {
  (labeling, delivering) = (winning_moves[..6], winning_moves[6..])
  playing_on: List<Move> = [:own_message(1, "katea"), :own_hint, :own_message(1, "annao")]
  game = replay(prattle, labeling + [:hint(1)] + delivering + playing_on)
  expect game.clues_given(:own).is_empty() and game.clues_given(:ship(1)) == [:nudge(:clipping)]
  expect hints_used(game) == 1
}

// There are few words and villages, so that the steps often meet.
table Saying | said: Word {
  kate       | "kate"
  katea      | "katea"
  kathe      | "kathe"
  moreo      | "moreo"
}

type Village = Int where 0 <= it <= 2
type Step = say(Village, Saying) | ask(Village, Saying) | hint | river_hint(Village)

test "it's delivered by a later word from its village, and never scores" (steps: List<Step>) {
  var moves = List<Move>(), wanted: (Int, Text)? = none, is_delivered = false
  for step in steps {
    match step {
      :say(village, saying) => {
        moves.push(:whisper(village, saying.said))
        if wanted == (village, prattle.river.hear(village, saying.said)) { is_delivered = true }
      }
      :ask(village, saying) => {
        source = find_own_source(prattle.river, village, saying.said) catch _ { continue }
        moves.push(:own_message(village, source))
        wanted = (village, saying.said)
        is_delivered = false
      }
      :hint => moves.push(:own_hint)
      :river_hint(village) => moves.push(:hint(village))
    }

    game = after_winning(moves)
    expect game.own.map(own => (own.request.village, own.request.message)) == wanted
    expect game.is_own_delivered() == is_delivered
    expect stars_won(game) == 3 and whispers_used(game) == 2 and hints_used(game) == 0
  }
}

test "at any village of any river, the last hint delivers a name that's accepted" (id: RiverId) {
  puzzle = id.plan().puzzle()
  var game = truly_labeled(puzzle)
  for request in puzzle.requests { game.whisper(request.village, request.source) }
  names: List<Word> = ["kate", "peter", "olaf", "isabella"]
  for village in puzzle.river.numbers() {
    for name in names {
      game.set_own(village, find_own_source(puzzle.river, village, name) catch _ { continue })
      expect game.own?.request.message == name and not game.is_own_delivered()
      while game.has_another_clue(:own) { game.take_message_hint(:own) }
      some(:spelling(_, spelling)) = game.clues_given(:own).last() else panic("no word was spelled")
      game.whisper(village, word.read(spelling))
      expect game.is_own_delivered()
    }
  }
}
