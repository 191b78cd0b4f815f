// Holds crossing off and the hints about labels to a slow model, which follows the README's words.
// It shares only what a change does to a word.
import ./atlas { Level }
import ./change { Change }
import ./course { carry }
import ./game { Game }
import ./label_hint { LabelHint, press_hint }
import ./nonsense { make_up_word }
import ./river { River }
import ./river_id { RiverId }
import ./score { Star, hints_used, is_shining, whispers_used }

// The numbers are taken round to fit the river, so that few steps are wasted.
type Step =
  | whisper(village: u8, seed: u8)
  | pencil(village: u8, part: u8, label: u8)
  | cross_off(village: u8, part: u8, label: u8)
  | guess(first: u8, second: u8)
  | confirm
  | hint

type Steps = List<Step> where it.size <= 24

fn Game.play(edit self, step: Step) {
  river = copy @puzzle.river
  next = @surveys.find_where(survey => not survey.is_confirmed) else return
  reach = river.villages[next].reach
  match step {
    :whisper(village, seed) =>
      @whisper(near(river, next, village), make_up_word(seed)[..1 + seed % 5])
    :pencil(village, part, label) =>
      @pencil(near(river, next, village), part % 2, pick(river, label))
    :cross_off(village, part, label) =>
      @cross_off(near(river, next, village), part % 2, pick(river, label))
    :guess(first, second) => {
      for part, label in [first, second] { @pencil(next, part, pick(river, label)) }
      @check(next)
    }
    :confirm => {
      for part, label in reach { @pencil(next, part, label) }
      @check(next)
    }
    :hint => _ = press_hint(edit self, next)
  }
}

fn near(river: River, next: Int, offset: u8) -> Int { (next + offset % 2) % river.villages.size }
fn pick(river: River, label: u8) -> Change { river.phrasebook[label % river.phrasebook.size] }

fn mouth(game: Game, village: Int, labels: [Change], word: Str) -> Text {
  carry(labels + game.puzzle.river.course(village)[labels.size..], word)
}

fn fitting(game: Game, village: Int) -> List<List<Change>> {
  river = game.puzzle.river
  var found = List<List<Change>>()
  for first in river.phrasebook {
    found.push([first])
    for second in river.phrasebook { found.push([first, second]) }
  }

  found.filter(labels => {
    labels.size == river.villages[village].reach.size and game.notes.all(note => {
      note.village != village or mouth(game, village, labels, note.said) == note.heard
    })
  })
}

// The stretches and labels for which the test holds.
fn marks(game: Game, village: Int, holds: fn(Int, Change) -> Bool) -> List<(Int, Change)> {
  var found = List<(Int, Change)>()
  for part in 0..game.surveys[village].labels.size {
    for label in game.puzzle.river.phrasebook {
      if holds(part, label) { found.push((part, label)) }
    }
  }

  found
}

fn crossed(game: Game, village: Int) -> List<(Int, Change)> {
  marks(game, village, (part, label) => game.surveys[village].is_crossed(part, label))
}

// Presses Hint, and compares what it says and does with the model.
fn press_and_compare(edit game: Game, village: Int) -> LabelHint {
  before = copy game
  fits = fitting(before, village)
  ruled_out = marks(before, village, (part, label) => fits.all(labels => labels[part] != label))
  (was, penciled) = (crossed(before, village), before.surveys[village].labels)
  hint = press_hint(edit game, village)
  (now, labels) = (crossed(game, village), game.surveys[village].labels)

  if was.any(mark => not ruled_out.has(mark)) {
    :restore(crosses) = hint else panic("it should have restored")
    expect crosses.map(cross => (cross.part, cross.label))
      == was.filter(mark => not ruled_out.has(mark))
    expect now == was.filter(mark => ruled_out.has(mark)) and labels == penciled
  } else if was != ruled_out {
    :cross_off(rulings, count) = hint else panic("it should have crossed off")
    expect now == ruled_out and count == fits.size
    expect rulings.map(ruling => (ruling.cross.part, ruling.cross.label))
      == now.filter(mark => not was.has(mark))
    for part, label in penciled {
      is_lost = label is some(change) and ruled_out.has((part, change))
      expect labels[part] == if is_lost { none } else { label }
      expect rulings.count(ruling => ruling.cross.part == part and ruling.was_penciled)
        == if is_lost { 1 } else { 0 }
    }

    for ruling in rulings {
      expect ruling.evidence.map(word => [word.said, word.predicted, word.heard])
        == if penciled.size == 2 {
          none
        } else {
          earliest_clash(before, village, ruling.cross.label)
        }
    }
  } else if fits.size > 1 {
    :whisper(word) = hint else panic("it should have offered a word")
    expect Set.of(fits.map(fit => mouth(before, village, fit, word))).size > 1
    expect now == was and labels == penciled
  } else {
    expect hint == :pencil(fits[0]) and labels == fits[0].map(label => some(label)) and now == was
  }

  expect game.hint_in_view(village) == hint and not game.surveys[village].is_confirmed
  expect game.notes == before.notes and game.rejections == before.rejections
  expect game.message_hints == before.message_hints
  for other, survey in before.surveys { expect other == village or game.surveys[other] == survey }
  hint
}

fn earliest_clash(game: Game, village: Int, label: Change) -> List<Text>? {
  for note in game.notes {
    predicted = mouth(game, village, [label], note.said)
    if note.village == village and predicted != note.heard {
      return [note.said, predicted, note.heard]
    }
  }

  none
}

fn follow_hints(edit game: Game) {
  rejections = game.rejections.size
  for village in game.puzzle.river.numbers() {
    while not game.surveys[village].is_confirmed {
      match press_and_compare(edit game, village) {
        :whisper(word) => game.whisper(village, word)
        :pencil(_) => game.check(village)
        else => continue
      }
    }
  }

  expect game.is_charted() and game.rejections.size == rejections
}

test "from any state, the hints agree with the model and get the river labeled" (
  id: RiverId,
  steps: Steps,
) {
  set_time_limit(2m)
  var game = Game(id.plan().puzzle())
  for step in steps { game.play(step) }
  follow_hints(edit game)
}

test "the hints label each of the seven rivers, even with every label crossed off" {
  var game = Game(each(Level.all).plan().puzzle())
  for village in game.puzzle.river.numbers() {
    for (part, label) in marks(game, village, (_, _) => true) {
      game.cross_off(village, part, label)
    }
  }

  follow_hints(edit game)
}

test "a game's notebook, verdicts and stars are the same without its crosses" (
  id: RiverId,
  steps: Steps,
) {
  var game = Game(id.plan().puzzle()), plain = Game(game.puzzle)
  for step in steps.filter(step => step != :hint) {
    game.play(step)
    if step is not :cross_off(_, _, _) { plain.play(step) }
  }

  expect game.notes == plain.notes and game.rejections == plain.rejections
  expect game.surveys.map(survey => survey.is_confirmed)
    == plain.surveys.map(survey => survey.is_confirmed)
  expect Star.all.all(star => is_shining(game, star) == is_shining(plain, star))
  expect hints_used(game) == 0 and whispers_used(game) == whispers_used(plain)
}
