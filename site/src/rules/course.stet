// A course is the changes that a word meets on its way to the sea, in downstream order.
import ./change { Change, changed, is_letters }
import ./word { Word }

// The first change gets the word itself, and each of the others gets just what the one before it
// let go.
pub spec fn carried(course: [Change], letters: [u8]) -> [u8] {
  last = course.last() else return letters
  changed(last, carried(course[..course.size - 1], letters))
}

// A word that's taken out partway down and put back arrives just as it would have.
pub proof fn carries_on(course: [Change], done: Int, letters: [u8]) {
  require 0 <= done <= course.size
  claim carried(course[done..], carried(course[..done], letters)) == carried(course, letters)

  if done < course.size { carries_on(course[..course.size - 1], done, letters) }
}

// What reaches the end of the course.
pub fn carry(course: [Change], said: Str) -> Text {
  require is_letters(said)
  claim result.bytes == carried(course, said.bytes)

  var letters: Text = said
  for change in course { letters = change.apply(letters) }

  letters
}

// The word as it sets out, and then as it leaves each stretch.
pub fn stages(course: [Change], said: Str) -> List<Text> {
  require is_letters(said)
  claim result.size == course.size + 1
  claim every done in 0..=course.size { result[done].bytes == carried(course[..done], said.bytes) }

  List.filled_by(course.size + 1, done => carry(course[..done], said))
}

// Made-up words that put most sounds in most places. The short ones come first, since they make the
// plainest evidence.
pub const test_words: List<Word> = [
  "ata", "eli", "isa", "oku", "uno", "pad", "sol", "tem", "kin", "bur", "hop", "dag",
  "peta", "kilo", "sane", "tosu", "lupi", "mako", "heki", "rode", "anta", "elku", "ormi", "uspe",
  "stag", "apen", "otil", "ibes", "ahom", "seb", "tia", "palo", "kame", "sute", "alat", "esok",
  "kampo", "salte", "tarku", "pinki", "mosid", "halun", "bekat", "sirop", "dulab", "akete", "olana",
  "tapesa", "kunter", "sakalo", "pehtid", "bolsam", "nartik", "asupeg", "ilenka", "gontal",
  "ramose",
  "patikan", "selumpo", "korbase", "taldeki", "esanolu", "mukahte", "hapetiso", "sandalep",
]

pub spec fn tells_apart(word: Str, one: [Change], other: [Change]) -> Bool {
  carried(one, word.bytes) != carried(other, word.bytes)
}

pub spec fn can_tell_apart(one: [Change], other: [Change]) -> Bool {
  any word in test_words { tells_apart(word, one, other) }
}

// Finds a word that comes out of the two courses differently.
pub fn find_difference(one: [Change], other: [Change]) -> Word? {
  claim (result is not none) == can_tell_apart(one, other)
  claim if result is some(word) { tells_apart(word, one, other) }

  test_words.first_where(word => carry(one, word) != carry(other, word))
}
