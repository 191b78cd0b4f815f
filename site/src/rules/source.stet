// Works backward from a message to a word that a river would turn into it. This search is quick and
// spares the letters that it can, but it misses some words. So a message of the player's own, which
// is refused only if there's no such word at all, falls back on the full search in goal.stet.
//
// Wild rivers get their messages from this one. Any change to what `find_source` answers, even one
// that only finds more words, can move those rivers under their addresses and saved games.
import ./change { Change }
import ./course { carried, carry }
import ./word { Word }

// The search follows only this many spellings from one stretch up to the next.
const max_spellings = 40

// A dropped sound could have been any of many, so the search tries only these.
const likely_sounds = "aeiouhlnst"

// The search isn't exhaustive, so none doesn't mean that there's no such word.
pub fn find_source(course: [Change], message: Str) -> Word? {
  claim if result is some(word) { carried(course, word.bytes) == message.bytes }

  var spellings: List<Text> = [message]
  for change in reverse course {
    spellings = spellings.flat_map(spelling => origins(change, spelling))
    spellings.truncate(max_spellings)
  }

  for spelling in spellings.sorted_by(spelling => spelling.size) {
    if Word.of(spelling) is some(word) and carry(course, word) == message { return word }
  }

  none
}

// The spellings that a change turns into `leaving`, by striking at most one letter.
fn origins(change: Change, leaving: Str) -> List<Text> {
  var guesses: List<Text> = [leaving]
  for sound in change.sounds.bytes {
    outcome = change.outcome(sound)
    if outcome.is_empty() and not likely_sounds.has(sound) { continue }
    for at in 0..=leaving.size {
      if leaving.bytes[at..].starts_with(outcome) {
        guesses.push("{leaving[..at]}{Char(sound)}{leaving[at + outcome.size..]}")
      }
    }
  }

  guesses.filter(guess => change.apply(guess) == leaving)
}
