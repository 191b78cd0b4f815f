// Makes up words, for a player who can't think of one.
import random
import ./word { Word }

pub fn make_up_word(seed: Int) -> Word {
  var rng = random.new(seed), word = ""
  shape =
    rng.choice(["cvcvc", "cvccv", "vcvcv", "cvcvcv", "cvccvc", "vccvc"]) else panic("no shapes")
  for kind in shape.bytes {
    sounds = if kind == 'v' { "aaeiou" } else { "ptkptkbdgshhlrmn" }
    word.push(sounds[rng.below(sounds.size)])
  }

  word
}

test "a made-up word can be whispered" (seed: Int) { expect 5 <= make_up_word(seed).size <= 6 }
