import test_tabs { css, open_tab, wait }
import ../player { confirm, notes, pencil, start_whisper, whisper }

with test_tabs

test "a right label is confirmed for good, and leads on to the next village" {
  tab = open_tab("/")
  tab.click("Choose a label")
  tab.click("drop h everywhere")
  tab.click("Check this label")
  expect tab.is_visible("Confirmed.")
  tab.click("Chinwag to the sea: drop h everywhere, confirmed")
  expect tab.count(css("dialog")) == 0
  tab.click("On to Earshot")
  expect tab.is_visible("Heard from Earshot") and tab.is_focused("Word")
}

test "a wrong label comes back with a word, which the player can try for themselves" {
  tab = open_tab("/")
  confirm(tab, "Chinwag to the sea", "drop h everywhere")
  confirm(tab, "Natterby to Chinwag", "drop vowel at the end")
  expect tab.texts(css(".rejection dt")) == ["Whispered here", "Your map says", "The mouth says"]
  expect tab.texts(css(".rejection dd")) == ["ata", "at", "ada"] and notes(tab) == ["ata → ada"]
  expect tab.texts(css(".mouth")) == ["The mouth is listening"]
  whisper(tab, "Natterby", "ata")
  expect notes(tab) == ["ata → ada", "ata → ada"]

  tab.click("Natterby to Chinwag: drop vowel at the end, rejected")
  tab.click("p t k → b d g between vowels")
  expect tab.count(css(".rejection")) == 0
  tab.click("Check this label")
  expect tab.count(css(".tag.confirmed")) == 2
}

test "a label can't be checked until the water below it is confirmed" {
  tab = open_tab("/")
  pencil(tab, "Earshot to Chinwag", "drop vowel at the end")
  expect not tab.is_visible("Check this label")
  tab.click(css("#verdict button", text: "Chinwag"))
  expect tab.is_visible("Heard from Chinwag")
  confirm(tab, "Chinwag to the sea", "drop h everywhere")
  tab.click("On to Earshot")
  expect tab.is_visible("Check this label")
}

test "the notebook says which notes the penciled labels explain" {
  tab = open_tab("/")
  whisper(tab, "Natterby", "hop")
  whisper(tab, "Natterby", "tapa")
  pencil(tab, "Natterby to Chinwag", "p t k → b d g at the start")
  expect tab.count(css(".remark")) == 0
  pencil(tab, "Chinwag to the sea", "drop h everywhere")
  tab.type("Village", "Natterby")
  expect tab.texts(css(".remark")) == ["your map says dapa", "fits your map"]
}

test "a map is judged by every label on the way down, and checked only from the sea upward" {
  tab = open_tab("/?river=rumor")
  whisper(tab, "Nosey End", "hsat")
  confirm(tab, "Jawbridge to the sea", "s → h at the start")
  pencil(tab, "Nosey End to Quipton", "drop consonant at the end")
  expect notes(tab) == ["hsat → ha"] and tab.count(css(".remark")) == 0
  expect tab.texts(css("#verdict button")) == ["Quipton"]

  pencil(tab, "Quipton to Jawbridge", "p k → f h everywhere")
  tab.type("Village", "Nosey End")
  expect tab.texts(css(".remark")) == ["your map says hsa"]

  tab.click("Quipton to Jawbridge: p k → f h everywhere")
  tab.click("drop h everywhere")
  tab.type("Village", "Nosey End")
  expect tab.texts(css(".remark")) == ["fits your map"]
  expect tab.texts(css("#verdict button")) == ["Quipton"]
}

test "on confirmed water, a word can be watched as it changes" {
  tab = open_tab("/")
  confirm(tab, "Chinwag to the sea", "drop h everywhere")
  confirm(tab, "Natterby to Chinwag", "p t k → b d g between vowels")
  start_whisper(tab, "Natterby", "hata")
  wait(200ms)
  expect tab.texts(css(".drifter")) == ["hata"]
  wait(500ms)
  expect tab.texts(css(".drifter")) == ["hada"]
  wait(500ms)
  expect tab.texts(css(".drifter")) == ["ada"]
}

test "the labels on offer are listed" {
  expect open_tab("/").texts(css(".suspects li")) == [
    "p t k → b d g between vowels", "p t k → b d g at the start", "e o → i u everywhere",
    "drop vowel at the end", "drop consonant at the end", "drop h everywhere",
  ]
}
