// Holds each change to the label that the player sees. The reader here knows only a label's text,
// so it shares nothing with the change's definition.
import ./change { Change }
import ./word { Word }
import ./wording { describe }

const alphabet = "abcdefghijklmnopqrstuvwxyz"

// `swaps` says what each letter that the label names turns into, and `place` is the rest of it.
data Reading { swaps: Map<Text, Text>, place: Text }

fn read_label(label: Str) -> Reading {
  words = label.words().list()
  place_at = words.find_where(word => word is "everywhere" | "at" | "between" | "before" | "after")
    else panic("{label} names no place")
  Reading { swaps: read_formula(words[..place_at]), place: words[place_at..].join(" ") }
}

fn read_formula(words: [Str]) -> Map<Text, Text> {
  if words[0] == "drop" {
    return Map.of(letters_named(words[1..]), letter => (letter, ""))
  }

  if words is [kind, "+", extra] {
    return Map.of(letters_named([kind]), letter => (letter, letter + extra))
  }

  arrow = words.find("→") else panic("a formula has no arrow")
  (from, to) = (words[..arrow], words[arrow + 1..])
  expect to.size == 1 or to.size == from.size
  var swaps = Map<Text, Text>()
  for i, letter in from {
    swaps[letter] = if to.size == 1 { to[0] } else { to[i] }
  }

  swaps
}

fn letters_named(words: [Str]) -> List<Text> {
  match words {
    ["vowel"] => spell(alphabet).filter(letter => is_vowel(letter))
    ["consonant"] => spell(alphabet).filter(letter => not is_vowel(letter))
    else => words.map(word => "{word}")
  }
}

fn spell(word: Str) -> List<Text> { word.bytes.map(letter => "{Char(letter)}") }

fn is_vowel(letter: Str) -> Bool { letter is "a" | "e" | "i" | "o" | "u" }

// A neighbor is "" where there is none.
fn is_in_place(place: Str, before: Str, after: Str) -> Bool {
  match place.words().list() {
    ["everywhere"] => true
    ["at", "the", "start"] => before == ""
    ["at", "the", "end"] => after == ""
    ["between", "vowels"] => is_vowel(before) and is_vowel(after)
    ["before", "a", "consonant"] => after != "" and not is_vowel(after)
    ["before", one, "or", other] => after == one or after == other
    ["after", one, "or", other] => before == one or before == other
    else => panic("can't read the place {place}")
  }
}

fn Reading.mispronounce(self, word: Str) -> Text {
  letters = spell(word)
  var heard = ""
  for at, letter in letters {
    if @swaps.get(letter) is some(swapped)
        and is_in_place(@place, letters.get(at - 1) else "", letters.get(at + 1) else "") {
      heard.add(swapped)
    } else {
      heard.add(letter)
    }
  }

  heard
}

expect read_label("p t k → b d g after m or n").mispronounce("antalta") == "andalta"
expect read_label("drop consonant at the end").mispronounce("buzz") == "buz"

// It's proved that a change looks only at a letter and its two neighbors, so these words try every
// case that there is.
test "each change does what its label says to every word of up to three letters" {
  set_time_limit(2m)
  change = each(Change.all)
  reading = read_label(describe(change))
  letters = spell(alphabet)
  optional = letters + [""]
  for before in optional {
    for letter in letters {
      for after in optional {
        word = "{before}{letter}{after}"
        expect (word, change.apply(word)) == (word, reading.mispronounce(word))
      }
    }
  }
}

test "each change does what its label says to a longer word" (word: Word) {
  for change in Change.all {
    expect change.apply(word) == read_label(describe(change)).mispronounce(word)
  }
}
