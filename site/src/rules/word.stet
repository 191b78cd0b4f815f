// The words that a player can whisper.
import unicode

pub const max_letters = 10

pub type Word = Text where 1 <= it.size <= max_letters and it.bytes.all(c => c is 'a'..='z')

pub type Problem = blank | not_letters | too_long

// Reads what was typed. Capitals are forgiven, and so is any of Unicode's white space round a word.
pub fn read(typed: Str) -> Word {
  claim if is_typable(typed) { succeeds and result == typed }

  // The word behind a message or a rejection is a Word, so it can always be typed.
  claim if Word.of(typed) is not none { succeeds and result == typed }

  letters = unicode.trim_where(typed, c => c.is_space()).lower_ascii()
  if letters.is_empty() { fail Problem.blank }
  if not letters.bytes.all(c => c is 'a'..='z') { fail Problem.not_letters }
  if letters.size > max_letters { fail Problem.too_long }
  letters
}

spec fn is_typable(text: Str) -> Bool {
  1 <= text.size <= 10 and every c in text.bytes { 'a' <= c <= 'z' }
}
