expect read("pataka") == "pataka"
expect read("  Ada ") == "ada"
expect read("abcdefghij") == "abcdefghij"

expect read("") fails Problem.blank
expect read("   ") fails Problem.blank
expect read("two words") fails Problem.not_letters
expect read("r2d2") fails Problem.not_letters
expect read("café") fails Problem.not_letters
expect read("abcdefghijk") fails Problem.too_long

// These are all of Unicode's White_Space characters.
const white_space = "\t\n\u{b}\u{c}\r \u{85}\u{a0}\u{1680}\u{2000}\u{2001}\u{2002}\u{2003}\u{2004}\u{2005}\u{2006}\u{2007}\u{2008}\u{2009}\u{200a}\u{2028}\u{2029}\u{202f}\u{205f}\u{3000}"

test "any white space is forgiven round a word, is nothing by itself, and is refused inside one" {
  for space in white_space.chars {
    expect read("{space} Abcdefghij{space}{space}") == "abcdefghij"
    expect read("{space}") fails Problem.blank
    expect read("ka{space}te") fails Problem.not_letters
  }
}

// A zero-width space and a byte order mark can't be seen, but they aren't white space.
expect read(each("kate\u{200b}", "\u{feff}kate")) fails Problem.not_letters
