// The ways in which a stretch of river can mispronounce a word.
import json { Json }

pub const vowels = "aeiou"
pub const consonants = "bcdfghjklmnpqrstvwxyz"

// The claims spell these out for themselves, so that a slip in either list can't pass.
spec fn is_vowel(letter: u8) -> Bool { letter is 'a' | 'e' | 'i' | 'o' | 'u' }
spec fn is_consonant(letter: u8) -> Bool { letter is 'a'..='z' and not is_vowel(letter) }

claim every letter: u8 {
  vowels.has(letter) == is_vowel(letter) and consonants.has(letter) == is_consonant(letter)
}

// This stands for the missing neighbor of a word's first or last letter.
pub const edge: u8 = '#'

pub table Place    | wording: Str {
  anywhere         | "everywhere"
  at_start         | "at the start"
  at_end           | "at the end"
  between_vowels   | "between vowels"
  before_e_or_i    | "before e or i"
  before_m_or_n    | "before m or n"
  after_m_or_n     | "after m or n"
  before_consonant | "before a consonant"
}

// What a player takes the last words of a label to mean.
spec fn is_described(wording: Str, before: u8, after: u8) -> Bool {
  match wording {
    "everywhere" => true
    "at the start" => before is not 'a'..='z'
    "at the end" => after is not 'a'..='z'
    "between vowels" => is_vowel(before) and is_vowel(after)
    "before e or i" => after == 'e' or after == 'i'
    "before m or n" => after == 'm' or after == 'n'
    "after m or n" => before == 'm' or before == 'n'
    "before a consonant" => is_consonant(after)
    else => false
  }
}

spec fn is_neighbor(letter: u8) -> Bool { letter == edge or letter is 'a'..='z' }

fn Place.lies_between(self, before: u8, after: u8) -> Bool {
  claim if is_neighbor(before) and is_neighbor(after) {
    result == is_described(@wording, before, after)
  }

  @can_follow(before) and @can_precede(after)
}

pub fn Place.can_follow(self, before: u8) -> Bool {
  match self {
    :at_start => before == edge
    :between_vowels => vowels.has(before)
    :after_m_or_n => before is 'm' | 'n'
    :anywhere | :at_end | :before_e_or_i | :before_m_or_n | :before_consonant => true
  }
}

pub fn Place.can_precede(self, after: u8) -> Bool {
  match self {
    :at_end => after == edge
    :between_vowels => vowels.has(after)
    :before_e_or_i => after is 'e' | 'i'
    :before_m_or_n => after is 'm' | 'n'
    :before_consonant => consonants.has(after)
    :anywhere | :at_start | :after_m_or_n => true
  }
}

// `becomes` has a letter for each of the change's sounds, in the same order.
pub type Effect = becomes(Str) | drops | follows(u8) | leads(u8)

pub table Change | sounds: Str | effect: Effect  | place: Place {
  softening      | "ptk"       | :becomes("bdg") | :between_vowels
  soft_start     | "ptk"       | :becomes("bdg") | :at_start
  humming        | "ptk"       | :becomes("bdg") | :after_m_or_n
  hardening      | "bdg"       | :becomes("ptk") | :anywhere
  hard_ending    | "bdg"       | :becomes("ptk") | :at_end
  puffing        | "pk"        | :becomes("fh")  | :anywhere
  hissing        | "tk"        | :becomes("ss")  | :before_e_or_i
  sighing        | "s"         | :becomes("h")   | :at_start
  purring        | "s"         | :becomes("r")   | :between_vowels
  rolling        | "l"         | :becomes("r")   | :between_vowels
  lolling        | "r"         | :becomes("l")   | :before_consonant
  melting        | "l"         | :becomes("u")   | :before_consonant
  raising        | "eo"        | :becomes("iu")  | :anywhere
  high_ending    | "eo"        | :becomes("iu")  | :at_end
  lowering       | "iu"        | :becomes("eo")  | :anywhere
  brightening    | "a"         | :becomes("e")   | :anywhere
  rounding       | "a"         | :becomes("o")   | :before_m_or_n
  clipping       | vowels      | :drops          | :at_end
  late_start     | vowels      | :drops          | :at_start
  trailing_off   | consonants  | :drops          | :at_end
  slurring       | consonants  | :drops          | :before_consonant
  hushing        | "h"         | :drops          | :anywhere
  swallowing     | "ln"        | :drops          | :between_vowels
  run_up         | "s"         | :leads('e')     | :at_start
  padding        | consonants  | :follows('u')   | :before_consonant
  singing        | consonants  | :follows('a')   | :at_end
}

pub Change is Json

// What one of the change's sounds turns into, when it's in the right place.
pub fn Change.outcome(self, sound: u8) -> List<u8> {
  proved require @sounds.has(sound)
  claim never panics

  match @effect {
    :becomes(others) => [others[@sounds.find(sound) else panic("not one of its sounds")]]
    :drops => []
    :follows(extra) => [sound, extra]
    :leads(extra) => [extra, sound]
  }
}

fn Change.rewrite(self, before: u8, letter: u8, after: u8) -> List<u8> {
  // A letter is changed if it's one of the change's sounds, in the place that the label names.
  claim if is_neighbor(before) and is_neighbor(after) {
    (result != [letter]) == (@sounds.has(letter) and is_described(@place.wording, before, after))
  }

  // So no stretch hands on anything that the next could take for the edge of the word.
  claim if letter is 'a'..='z' {
    every made in result { made is 'a'..='z' }
  }

  is_struck = @sounds.has(letter) and @place.lies_between(before, after)
  if is_struck { @outcome(letter) } else { [letter] }
}

// Each letter is judged once, by the neighbors that it arrived with. So a change never acts on its
// own output.
pub spec fn changed(change: Change, letters: [u8]) -> [u8] {
  range_list(0, letters.size).flat_map(at => {
    change.rewrite(letters.get(at - 1) else edge, letters[at], letters.get(at + 1) else edge)
  })
}

// What a change makes of the rest of a word. All that matters of the letters before is whether the
// change's place can follow the last of them.
pub spec fn changed_rest(change: Change, is_primed: Bool, rest: [u8]) -> [u8] {
  letter = rest.first() else return []
  is_struck =
    is_primed and change.sounds.has(letter) and change.place.can_precede(rest.get(1) else edge)
  made: [u8] = if is_struck { change.outcome(letter) } else { [letter] }
  made + changed_rest(change, change.place.can_follow(letter), rest[1..])
}

// A word can be cut anywhere, and the rest of it changed by itself.
pub proof fn splits_at(change: Change, letters: [u8], done: Int) {
  require 0 <= done <= letters.size
  claim changed(change, letters)
    == range_list(0, done).flat_map(at => {
      change.rewrite(letters.get(at - 1) else edge, letters[at], letters.get(at + 1) else edge)
    })
      + changed_rest(
        change,
        change.place.can_follow(letters.get(done - 1) else edge),
        letters[done..],
      )
  decreases letters.size - done

  if done < letters.size { splits_at(change, letters, done + 1) }
}

// The changes are defined only on the letters a to z.
pub fn is_letters(text: Str) -> Bool { text.bytes.all(c => c is 'a'..='z') }

pub fn Change.apply(self, arriving: Str) -> Text {
  require is_letters(arriving)
  claim result.bytes == changed(self, arriving.bytes)

  var leaving = ""
  for at in 0..arriving.size {
    before = if at == 0 { edge } else { arriving[at - 1] }
    after = if at == arriving.size - 1 { edge } else { arriving[at + 1] }
    for letter in @rewrite(before, arriving[at], after) { leaving.push(letter) }
  }

  leaving
}
