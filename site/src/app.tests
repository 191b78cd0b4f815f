import test_tabs { css, open_tab, wait }
import ./player { ask_for, notes, whisper, win_the_prattle }

with test_tabs

test "the map has a sign for each village, and lights the way from the chosen one to the sea" {
  tab = open_tab("/")
  expect tab.texts(css(".sign")) == ["Chinwag", "Earshot", "Natterby"]
  expect tab.count(css(".current")) == 3 and tab.count(css(".lit")) == 1
  tab.type("Village", "Natterby")
  expect tab.texts(css(".sign[aria-pressed=true]")) == ["Natterby"] and tab.count(css(".lit")) == 2
}

test "the light follows the way through every village between" {
  tab = open_tab("/?river=rumor")
  tab.type("Village", "Nosey End")
  expect tab.count(css(".current")) == 4 and tab.count(css(".lit")) == 3
}

test "each village's whispers are noted under it, newest first" {
  tab = open_tab("/")
  whisper(tab, "Chinwag", "hata")
  whisper(tab, "Natterby", "hata")
  whisper(tab, "Natterby", " Atha ")
  expect notes(tab) == ["atha → ata", "hata → ada"] and tab.value("Word") == ""
  expect tab.texts(css(".notes mark")) == ["h", "h", "t", "d"]
  tab.type("Village", "Chinwag")
  expect notes(tab) == ["hata → ata"]
}

test "a word can arrive as silence" {
  tab = open_tab("/")
  whisper(tab, "Earshot", "ha")
  expect notes(tab) == ["ha → silence"]
}

test "a word that can't be whispered is explained, and left to be corrected" {
  (typed, complaint) = each(
    ("", "Type a word first. Any nonsense will do."),
    ("two words", "The river carries one word at a time, in the letters a to z."),
    ("abcdefghijk", "That's too much of a mouthful. Keep it to 10 letters."),
  )
  tab = open_tab("/")
  whisper(tab, "Chinwag", typed)
  expect tab.is_visible(complaint) and tab.value("Word") == typed and notes(tab).is_empty()
  tab.type("Word", "pa")
  expect not tab.is_visible(complaint)
}

test "both boxes forgive the white space that's pasted with a word" {
  set_time_limit(2m)
  tab = open_tab("/")
  tab.paste("Word", "kate\u{a0}")
  tab.click("Whisper")
  wait(2s)
  expect notes(tab) == ["kate → kate"]
  whisper(tab, "Chinwag", "\u{a0}")
  expect tab.is_visible("Type a word first. Any nonsense will do.")
  whisper(tab, "Chinwag", "ka\u{a0}te")
  expect tab.is_visible("The river carries one word at a time, in the letters a to z.")

  win_the_prattle(tab)
  ask_for(tab, "Earshot", "\u{3000}Kate")
  expect tab.texts(css(".asked")) == ["kate from Earshot"]
}

test "the dice make up a word that's ready to whisper" {
  tab = open_tab("/")
  tab.click("Make up a word")
  tab.press("enter")
  wait(2s)
  expect notes(tab).size == 1
}

test "clicking and typing at random breaks nothing" {
  set_time_limit(2m)
  tab = open_tab("/?river={each("prattle", "chatter")}")
  tab.set_frame_rate(4)
  expect tab.run_random_steps(80) succeeds
}

test "the page fits the narrowest phones" {
  tab = open_tab("/?river=hearsay")
  tab.resize(320, 640)
  expect not tab.overflows_horizontally(css("html"))
}
