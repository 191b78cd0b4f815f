import test_tabs { css, open_tab }
import ./player { crosses, pencil, tags, toggle_cross, whisper }

with test_tabs

test "the phrasebook shows the river's labels, and what was heard from the stretch's village" {
  tab = open_tab("/")
  whisper(tab, "Earshot", "hata")
  whisper(tab, "Chinwag", "aha")
  tab.click("Earshot to Chinwag: no label")
  expect tab.is_visible("What happens from Earshot to Chinwag?")
  expect tab.texts(css(".reminder .echo")) == ["hata → at"]
  expect tab.texts(css(".choice .echo")) == [
    "tapak → tabak", "tapak → dapak", "tenolo → tinulu", "amoa → amo", "malt → mal", "hoha → oa",
  ]
}

test "a label can be written, changed and rubbed out" {
  tab = open_tab("/")
  pencil(tab, "Natterby to Chinwag", "drop h everywhere")
  expect tags(tab) == ["?", "?", "drop h everywhere"]

  tab.click("Natterby to Chinwag: drop h everywhere")
  expect tab.texts(css(".choice[aria-pressed=true] b")) == ["drop h"]
  tab.click("e o → i u everywhere")
  expect tags(tab) == ["?", "?", "e o → i u everywhere"]

  tab.click("Natterby to Chinwag: e o → i u everywhere")
  tab.click("Rub out the label")
  expect tags(tab) == ["?", "?", "?"]
}

test "the phrasebook shows its own stretch's crosses, and stays open while more are made" {
  tab = open_tab("/?river=chatter")
  tab.type("Village", "Loose Lip")
  toggle_cross(tab, "l → r between vowels", part: 0)
  toggle_cross(tab, "drop consonant at the end", part: 1)
  pencil(tab, "Loose Lip falls to Gabbleton", "drop vowel at the end")
  tab.click("Loose Lip falls to Gabbleton: drop vowel at the end")
  expect tab.texts(css(".crossed .name")) == ["drop consonant at the end"]

  tab.click("Cross off drop vowel at the end")
  tab.click("Cross off drop consonant at the end")
  expect tab.texts(css(".crossed .name")) == ["drop vowel at the end"]
  expect tab.count(css(".choice[aria-pressed=true]")) == 0
  tab.press("escape")
  expect crosses(tab, part: 0) == ["l → r between vowels"]
  expect crosses(tab, part: 1) == ["drop vowel at the end"]
}

test "closing the phrasebook leaves the label alone" {
  tab = open_tab("/")
  pencil(tab, "Chinwag to the sea", "drop h everywhere")
  tab.click("Chinwag to the sea: drop h everywhere")
  expect tab.count(css("dialog")) == 1
  tab.press("escape")
  expect tab.count(css("dialog")) == 0 and tags(tab) == ["drop h everywhere", "?", "?"]
}
