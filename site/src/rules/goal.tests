import ./course { carry }
import ./source { find_source }

expect shortest_source([:softening], "moon") == "moon"
expect shortest_source([:clipping], "kate") == "katea"
expect shortest_source([:softening, :hushing], "peter") == "pehter"
expect shortest_source([:padding], "aluma") == "alma"

test "there's no source for a letter that the river always takes away" {
  expect shortest_source([:clipping, :hushing], "hannah") is none
  expect shortest_source([:hushing, :softening], "water") is none
}

test "a source can have ten letters, and no more" {
  expect shortest_source([:clipping], "christina") == "christinaa"
  expect shortest_source([:clipping], "evangelina") is none
}

test "it finds the sources that the wild rivers' search misses" {
  (course, message, source) = each<(List<Change>, Text, Text)>(
    ([:softening, :hushing], "potato", "pohtahto"),
    ([:hissing, :brightening], "teke", "taka"),
  )
  expect shortest_source(course, message) == source
  expect find_source(course, message) is none
}

// Letters that the changes care about, with one that none of them names.
type Letter = a | e | i | o | u | b | h | k | l | m | n | p | r | s | t | z
type Course = List<Change> where it.size <= 5
type Letters = List<Letter> where 1 <= it.size <= max_letters

test "whatever a word turns into has a source that's no longer" (course: Course, letters: Letters) {
  said = letters.map(letter => letter.name).join("")
  message = carry(course, said)
  source = shortest_source(course, message) else panic("{said} was missed")
  expect carry(course, source) == message and source.size <= said.size
}
