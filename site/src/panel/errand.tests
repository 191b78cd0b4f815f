import test_tabs { BrowserTab, css, open_tab, wait }
import ../player { choose_river, confirm, label_the_prattle, start_whisper, whisper }

with test_tabs

fn labeled_tab() -> BrowserTab {
  tab = open_tab("/")
  label_the_prattle(tab)
  tab
}

fn requests(tab: BrowserTab) -> List<Text> { tab.texts(css(".request")) }

test "the messages are asked for once the river is labeled, and an earlier whisper isn't one" {
  tab = open_tab("/")
  whisper(tab, "Earshot", "morea")
  expect requests(tab).is_empty() and tab.count(css(".journey")) == 0
  label_the_prattle(tab)
  expect requests(tab) == ["more from Earshot", "water from Natterby"]
  expect tab.is_visible("Heard from Earshot") and tab.is_focused("Word")
}

test "a garbled message is followed down the river, to show where it went wrong" {
  tab = labeled_tab()
  whisper(tab, "Natterby", "water")
  whisper(tab, "Natterby", "hwater")
  expect tab.texts(css(".journey li"))
    == ["You whispered hwater", "p t k → b d g between vowels hwader", "drop h everywhere wader"]
  expect requests(tab) == ["more from Earshot", "water from Natterby"]
}

test "a word that wears away is followed down to silence" {
  tab = labeled_tab()
  whisper(tab, "Earshot", "ha")
  expect tab.texts(css(".mouth")) == ["From Earshot: silence"]
  expect tab.texts(css(".journey li"))
    == ["You whispered ha", "drop vowel at the end h", "drop h everywhere silence"]
}

test "a message is delivered when it arrives, and the ship flies it" {
  tab = labeled_tab()
  start_whisper(tab, "Natterby", "wahter")
  expect tab.texts(css(".banner > *")) == ["…", "…"]
  wait(2s)
  expect tab.texts(css(".banner > *")) == ["…", "water"]
  expect requests(tab) == ["more from Earshot", "water delivered"]
  tab.click("On to Earshot")
  expect tab.is_visible("What could you whisper here, so that the mouth says more?")
}

test "a message from the wrong village doesn't count" {
  tab = labeled_tab()
  whisper(tab, "Chinwag", "water")
  expect tab.is_visible("No message is wanted from Chinwag.")
  expect requests(tab) == ["more from Earshot", "water from Natterby"]
}

test "hints work back from the sea to a word that can be whispered" {
  tab = labeled_tab()
  tab.click("water from Natterby")
  tab.click("Hint")
  expect tab.texts(css(".clue")) == ["Put “drop h everywhere” to work for you."]
  tab.click("Hint")
  expect tab.texts(css(".clue"))[1] == "Your word could reach that stretch as wather."
  expect tab.is_disabled("Hint")
  whisper(tab, "Natterby", "wather")
  expect tab.is_visible("It arrived intact.")
}

test "on a longer river, each hint spells the word as it would reach that stretch" {
  tab = open_tab("/?river=rumor")
  confirm(tab, "Jawbridge to the sea", "s → h at the start")
  confirm(tab, "Quipton to Jawbridge", "drop h everywhere")
  confirm(tab, "Nosey End to Quipton", "drop consonant at the end")
  confirm(tab, "Yarnwick to Quipton", "drop l n between vowels")
  for _ in 0..4 { tab.click("Hint") }
  expect tab.is_disabled("Hint")
    and tab.texts(css(".clue")) == [
      "Put “s → h at the start” to work for you.",
      "Your word could reach that stretch as surry.",
      "Put “drop consonant at the end” to work for you.",
      "Your word could reach that stretch as surryt.",
    ]
}

test "each message keeps its own hints, and so does each river" {
  tab = labeled_tab()
  tab.click("Hint")
  tab.click("water from Natterby")
  expect tab.count(css(".clue")) == 0
  tab.click("Hint")
  tab.click("Hint")
  tab.click("more from Earshot")
  expect tab.texts(css(".clue")) == ["Put “drop vowel at the end” to work for you."]

  choose_river(tab, "The Tattle")
  confirm(tab, "Much Ado to the sea", "drop vowel at the end")
  confirm(tab, "Inkling to Much Ado", "b d g → p t k at the end")
  confirm(tab, "Blether to Much Ado", "drop vowel at the start")
  expect requests(tab) == ["good from Inkling", "idea from Blether"]
    and tab.count(css(".clue")) == 0
  tab.back()
  expect tab.texts(css(".clue")) == ["Put “drop vowel at the end” to work for you."]
}
