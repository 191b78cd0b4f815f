// Two springs meet at Ford, and one of them has a waterfall on the way.
pub fn fork() -> River {
  villages: List<Village> = [
    Village { name: "Ford", into: none, reach: [:hushing] },
    Village { name: "West", into: 0, reach: [:softening, :clipping] },
    Village { name: "East", into: 0, reach: [:puffing] },
  ]
  River.of(villages, [:softening, :puffing, :clipping, :hushing]) else panic("the fork is unfair")
}

test "a word meets only the stretches below its village, in order" {
  river = fork()
  expect river.hear(0, "hakata") == "akata"
  expect river.hear(1, "hakata") == "agad"
  expect river.hear(2, "hakata") == "aata"
}

expect fork().route(2) == [2, 0]

expect fork().feeders(0) == [1, 2]
expect fork().feeders(1) == []
expect fork().springs() == [1, 2]

test "the true labels are accepted" {
  expect fork().judge(0, [:hushing]) is none
  expect fork().judge(1, [:softening, :clipping]) is none
}

test "the right labels in the wrong order are rejected, with a word that shows it" {
  evidence = fork().judge(1, [:clipping, :softening])
  expect evidence == Evidence { said: "ata", predicted: "at", heard: "ad" }
}

test "a label's prediction takes the stretches below it into account" {
  evidence = fork().judge(2, [:hushing])
  expect evidence == Evidence { said: "oku", predicted: "oku", heard: "ou" }
}

test "a river is refused if a change downstream hides the difference between two labels" {
  villages: List<Village> = [
    Village { name: "Low", into: none, reach: [:hardening] },
    Village { name: "High", into: 0, reach: [:softening] },
  ]
  expect River.of(villages, [:hardening, :softening, :humming]) is none
  expect River.of(villages, [:hardening, :clipping]) is none
}

test "a river is refused if the order of two stretches makes no difference" {
  villages: List<Village> = [Village { name: "Falls", into: none, reach: [:hushing, :raising] }]
  expect River.of(villages, [:hushing, :raising]) is none
}

test "a river is refused if it doesn't flow to the sea" {
  expect River.of([Village { name: "Eddy", into: 0, reach: [:hushing] }], [:hushing]) is none
}
