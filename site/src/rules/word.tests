expect read("pataka") == "pataka"
expect read("  Ada ") == "ada"
expect read("abcdefghij") == "abcdefghij"

expect read("") fails Problem.blank
expect read("   ") fails Problem.blank
expect read("two words") fails Problem.not_letters
expect read("r2d2") fails Problem.not_letters
expect read("café") fails Problem.not_letters
expect read("abcdefghijk") fails Problem.too_long
