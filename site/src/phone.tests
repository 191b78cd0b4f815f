// The page on a small screen.
import test_tabs { BrowserTab, css, open_tab }
import ./player { ask_for, confirm, pencil, whisper, win }
import ./rules/atlas { Level }

with test_tabs

fn words_off_screen(tab: BrowserTab, width: Int) -> List<Text> {
  (words, boxes) = (tab.texts(css(".spelling")), tab.bounding_boxes(css(".spelling")))
  var lost = List<Text>()
  for i, box in boxes {
    if box.x < 0.0 or box.x + box.width > F64(width) { lost.push(words[i]) }
  }

  lost
}

// Parley's way has all three of the changes that add a letter, and m and w are the widest letters.
test "the longest word that a river can make is in view wherever it's shown" {
  set_time_limit(2m)
  width = each(320, 390, 820)
  tab = open_tab("/?river=202")
  tab.resize(width, 640)
  pencil(tab, "Tidbit to the falls", "drop vowel at the end")
  pencil(tab, "Tidbit falls to the sea", "consonant + a at the end")
  tab.click("Check both labels")
  confirm(tab, "Word End to Tidbit", "consonant + u before a consonant")
  confirm(tab, "Quibble to Tidbit", "t k → s before e or i")
  pencil(tab, "Parley to Word End", "s → r between vowels")
  whisper(tab, "Parley", "smwmwmwmwm")
  expect tab.texts(css(".mouth .spelling")) == ["esumuwumuwumuwumuwuma"]
  expect tab.count(css(".remark .spelling")) == 1 and words_off_screen(tab, width) == []

  tab.click("Hint")
  expect tab.count(css(".hint .spelling")) == 22 and words_off_screen(tab, width) == []

  tab.click(css(".slot"))
  expect tab.count(css(".reminder .echo")) == 1 and words_off_screen(tab, width) == []
  tab.click("s → es at the start")
  tab.click("Check this label")

  whisper(tab, "Parley", "smwmwmwmwm")
  expect tab.count(css(".journey .spelling")) == 5 and words_off_screen(tab, width) == []
  expect not tab.overflows_horizontally(css("html, .journey"))
}

test "a waterfall's crosses, hints and phrasebook fit the narrowest phones, and so does the help" {
  set_time_limit(2m)
  tab = open_tab("/?river=hearsay")
  tab.resize(320, 568)
  whisper(tab, "Last Word", "sandalep")
  for _ in 0..2 {
    tab.click("Hint")
    expect not tab.overflows_horizontally(css("html, .hint, .suspects"))
  }

  (map, bubble) = (tab.bounding_box(css(".landscape")), tab.bounding_box(css(".mouth")))
  expect bubble.y + bubble.height <= map.y + map.height
  for opener in ["Last Word to the falls: no label", "How to play"] {
    tab.click(opener)
    expect not tab.overflows_horizontally(css("dialog"))
    tab.press("escape")
  }
}

test "a message of your own fits the narrowest phones, with its hints and refusals" {
  set_time_limit(2m)
  tab = open_tab("/?river=hearsay")
  tab.resize(320, 568)
  win(tab, Level.hearsay.plan().puzzle())

  ask_for(tab, "Small Talk", "mwmwmwmwmp")
  expect tab.count(css("#own-complaint:empty")) == 0
  expect not tab.overflows_horizontally(css("html, .own"))

  ask_for(tab, "Old Wives", "mwmwmwmwo")
  for _ in 0..2 { tab.click("Hint") }
  expect tab.count(css(".clue .spelling")) == 1 and words_off_screen(tab, 320) == []
  expect not tab.overflows_horizontally(css("html, .own"))

  tab.type("Village", "Aside")
  expect tab.is_visible("Go to Old Wives") and not tab.overflows_horizontally(css("html, .own"))
}

test "every dialog opens with its heading in view" {
  (width, height) = each((320, 568), (844, 390))
  tab = open_tab("/?river=hearsay")
  tab.resize(width, height)
  whisper(tab, "Last Word", "aha")
  for opener in ["Rivers", "Start over", "How to play", "Last Word to the falls: no label"] {
    tab.click(opener)
    top = tab.bounding_box(css("dialog h2")).y
    expect (opener, 0.0 < top < F64(height)) == (opener, true)
    tab.press("escape")
  }
}
