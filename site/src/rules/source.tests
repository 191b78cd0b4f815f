expect find_source([:softening], "moon") == "moon"
expect find_source([:clipping], "home") == "homea"

test "a later change can take away a letter that shields a sound from an earlier one" {
  expect find_source([:softening, :hushing], "water") == "wahter"
  expect find_source([:hushing, :softening], "water") is none
}

test "a later change can make a sound that an earlier one would have destroyed" {
  expect find_source([:hushing, :sighing], "home") == "some"
}

test "a source that's too long to type is no use" {
  expect find_source([:clipping], "lighthouse") is none
}
