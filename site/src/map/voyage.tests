import test_tabs { css, open_tab, wait }
import ../player { confirm, notes, start_whisper, whisper }

with test_tabs

test "a word sinks out of sight, and isn't heard until it has reached the mouth" {
  tab = open_tab("/")
  start_whisper(tab, "Natterby", "hata")
  expect tab.texts(css(".drifter")) == ["hata"]
  wait(800ms)
  expect tab.texts(css(".drifter")) == [""] and notes(tab).is_empty()
  expect tab.texts(css(".mouth")) == ["The mouth is listening"]
  wait(800ms)
  expect tab.count(css(".drifter")) == 0 and notes(tab) == ["hata → ada"]
  expect tab.texts(css(".mouth .spelling")) == ["ada"]
}

test "a word stays hidden while its own reach is unconfirmed, wherever the player stands" {
  tab = open_tab("/")
  confirm(tab, "Chinwag to the sea", "drop h everywhere")
  start_whisper(tab, "Natterby", "hata")
  tab.type("Village", each("Natterby", "Chinwag"))
  for _ in 0..3 {
    wait(400ms)
    expect tab.texts(css(".drifter")) == [""]
  }
}

test "a word that can be watched keeps to its own course when the player walks away" {
  tab = open_tab("/")
  confirm(tab, "Chinwag to the sea", "drop h everywhere")
  confirm(tab, "Natterby to Chinwag", "p t k → b d g between vowels")
  start_whisper(tab, "Natterby", "hata")
  tab.type("Village", "Earshot")
  wait(700ms)
  expect tab.texts(css(".drifter")) == ["hada"]
}

test "the mouth repeats the latest word, which may be as long as ten letters" {
  tab = open_tab("/")
  whisper(tab, "Chinwag", "aha")
  whisper(tab, "Natterby", "hatapotaki")
  expect tab.texts(css(".mouth .spelling")) == ["adabodagi"]
}

test "the mouth names the village whose whisper it repeats, wherever the player stands" {
  tab = open_tab("/")
  whisper(tab, "Natterby", "hat")
  tab.type("Village", "Chinwag")
  expect tab.texts(css(".mouth")) == ["From Natterby: at"]

  // The word that comes with a rejection isn't a whisper.
  confirm(tab, "Chinwag to the sea", "drop vowel at the end")
  expect tab.texts(css(".mouth")) == ["From Natterby: at"]
  whisper(tab, "Earshot", "pata")
  expect tab.texts(css(".mouth")) == ["From Earshot: pat"]
}

test "a word sets out from its village, and floats toward the mouth" {
  tab = open_tab("/")
  start_whisper(tab, "Earshot", "pa")
  (start, sign) =
    (tab.bounding_box(css(".drifter")), tab.bounding_box(css(".sign", text: "Earshot")))
  expect (start.x - sign.x).abs() < 40.0 and (start.y - sign.y).abs() < 40.0
  wait(1350ms)
  (end, bubble) = (tab.bounding_box(css(".drifter")), tab.bounding_box(css(".mouth")))
  expect bubble.x < end.x < bubble.x + bubble.width and 0.0 < bubble.y - end.y < 100.0
}

test "a second whisper doesn't lose the first" {
  tab = open_tab("/")
  start_whisper(tab, "Natterby", "hata")
  wait(300ms)
  start_whisper(tab, "Natterby", "opo")
  expect notes(tab) == ["hata → ada"]
  wait(2s)
  expect notes(tab) == ["opo → obo", "hata → ada"]
}

test "walking to another village doesn't change where a word came from" {
  tab = open_tab("/")
  start_whisper(tab, "Natterby", "hata")
  tab.type("Village", "Earshot")
  wait(2s)
  expect notes(tab).is_empty() and tab.texts(css(".mouth .spelling")) == ["ada"]
}

test "for someone who wants less motion, a word arrives at once" {
  tab = open_tab("/")
  tab.set_reduced_motion(true)
  start_whisper(tab, "Natterby", "hata")
  expect tab.count(css(".drifter")) == 0 and notes(tab) == ["hata → ada"]
}
