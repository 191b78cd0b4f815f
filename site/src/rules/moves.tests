import ./game { Cross }
import ./label_hint { Ruling }
import ./puzzle { two_messages }

test "moves are made in order" {
  game = replay(two_messages(), [:check(0), :pencil(0, 0, :hushing), :whisper(2, "pah"), :check(0)])
  expect game.standing(0) == :confirmed and game.notes.map(note => note.heard) == ["fa"]
}

test "a move at a village or a stretch that the river doesn't have is passed over" {
  moves: List<Move> = [
    :whisper(3, "pah"), :whisper(-1, "pah"), :check(3), :hint(3),
    :pencil(3, 0, :hushing), :pencil(1, 2, :hushing), :pencil(1, -1, :hushing),
    :cross_off(3, 0, :hushing), :cross_off(1, 2, :hushing), :restore(-1, 0, :hushing),
    :label_hint(3, :whisper("pah")), :own_message(3, "pah"),
  ]
  expect replay(two_messages(), moves) == Game(two_messages())
}

test "any list of moves can be replayed" (moves: List<Move>) {
  expect replay(two_messages(), moves).notes.size <= moves.size
}

test "crosses are made and taken away in order" {
  moves: List<Move> = [
    :restore(1, 1, :hushing), :cross_off(1, 1, :hushing),
    :cross_off(1, 0, :puffing), :restore(1, 0, :puffing),
  ]
  crosses = replay(two_messages(), moves).surveys[1].crosses
  expect crosses.map(cross => (cross.part, cross.label)) == [(1, Change.hushing)]
}

test "a saved hint is passed over if it would mislead, or if its village has none to give" {
  true_label = Ruling {
    cross: Cross { part: 0, label: :hushing },
    evidence: none,
    was_penciled: false,
  }

  moves: List<Move> = [
    :label_hint(0, :pencil([:clipping])),
    :label_hint(0, :cross_off([true_label], 3)),
    :label_hint(2, :pencil([:puffing])),
  ]
  expect replay(two_messages(), moves) == Game(two_messages())
}

test "a message's hint that was saved before the river was labeled still does nothing" {
  expect replay(two_messages(), [:hint(0), :hint(1)]) == Game(two_messages())
}
