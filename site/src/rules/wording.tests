import ./river { fork }

expect describe(:softening) == "p t k → b d g between vowels"
expect describe(:hissing) == "t k → s before e or i"
expect describe(:clipping) == "drop vowel at the end"
expect describe(:swallowing) == "drop l n between vowels"
expect describe(:padding) == "consonant + u before a consonant"
expect describe(:run_up) == "s → es at the start"

test "no two changes are described alike" {
  expect Set.of(Change.all.map(change => describe(change))).size == Change.all.size
}

test "each change alters its own example" {
  change = each(Change.all)
  (example, _) = background(change)
  expect change.apply(example) != example
}

expect name_stretch(fork(), Stretch { village: 0, part: 0 }) == "Ford to the sea"
expect name_stretch(fork(), Stretch { village: 1, part: 0 }) == "West to the falls"
expect name_stretch(fork(), Stretch { village: 1, part: 1 }) == "West falls to Ford"
expect name_stretch(fork(), Stretch { village: 2, part: 0 }) == "East to Ford"
