import ../puzzle { two_messages }

test "a confirmed label can't be changed, and one that isn't on offer can't be written" {
  var game = Game(two_messages())
  guess(edit game, 0, [:hushing])
  game.pencil(0, 0, none)
  game.pencil(2, 0, :raising)
  expect game.surveys[0].labels == [some(Change.hushing)] and game.surveys[2].labels[0] is none
}

test "each stretch has its own crosses, even while the water below is unconfirmed" {
  var game = Game(two_messages())
  for _ in 0..2 { game.cross_off(1, 1, :clipping) }
  expect game.surveys.map(survey => survey.crosses.size) == [0, 1, 0]
  expect game.surveys[1].is_crossed(1, :clipping) and not game.surveys[1].is_crossed(0, :clipping)
  game.restore(1, 0, :clipping)
  expect game.surveys[1].is_crossed(1, :clipping)
  game.restore(1, 1, :clipping)
  expect game == Game(two_messages())
}

test "crossing off the penciled label rubs it out, and choosing it again restores it" {
  var game = Game(two_messages())
  for part in 0..2 { game.pencil(1, part, :clipping) }
  game.cross_off(1, 0, :clipping)
  game.cross_off(1, 1, :hushing)
  expect game.surveys[1].labels == [none, some(Change.clipping)]
  game.pencil(1, 0, :clipping)
  expect game.surveys[1].labels == [some(Change.clipping), some(Change.clipping)]
  expect game.surveys[1].crosses == [Cross { part: 1, label: :hushing }]
}

test "a confirmed stretch takes no cross, and nor does a label that isn't on offer" {
  var game = Game(two_messages())
  game.cross_off(0, 0, :puffing)
  guess(edit game, 0, [:hushing])
  before = copy game
  game.cross_off(0, 0, :hushing)
  game.restore(0, 0, :puffing)
  game.cross_off(2, 0, :raising)
  expect game == before
}

test "a rejected label that's crossed off and chosen again is still rejected, and only once" {
  var game = Game(two_messages())
  guess(edit game, 0, [:clipping])
  before = copy game
  game.cross_off(0, 0, :clipping)
  expect game.standing(0) == :blank
  guess(edit game, 0, [:clipping])
  expect game == before
}
