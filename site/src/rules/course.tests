expect carry([], "pata") == "pata"

test "a change can create the conditions for the next" {
  expect carry([:hushing, :softening], "atha") == "ada"
  expect carry([:softening, :hushing], "atha") == "ata"
}

test "a change can destroy the conditions for the next" {
  expect carry([:clipping, :softening], "mata") == "mat"
  expect carry([:softening, :clipping], "mata") == "mad"
}

test "a change that's met twice happens twice" {
  expect carry([:clipping, :clipping], "taiao") == "tai"
}

expect stages([:softening, :clipping, :hard_ending], "mata") == ["mata", "mada", "mad", "mat"]

expect find_difference([:softening], [:soft_start]) == "ata"

test "nothing tells apart changes that a later one undoes" {
  expect find_difference([:softening, :hardening], [:humming, :hardening]) is none
}

test "on its own, each change can be told from every other" {
  (one, other) = (each(Change.all), each(Change.all))
  expect (find_difference([one], [other]) is none) == (one == other)
}
