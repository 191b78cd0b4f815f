import test_tabs { open_tab, wait }
import ./player { notes, start_whisper, whisper }

data MuteVoice {}

MuteVoice is Voice {
  fn say(self, _word: Str) {}
}

test "the mouth speaks what arrives, but only while its voice is on"
    with test_tabs, Voice = MuteVoice {} {
  tab = open_tab("/")
  whisper(tab, "Chinwag", "aha")
  tab.click("Voice")
  whisper(tab, "Chinwag", "hello")
  tab.click("Voice")
  whisper(tab, "Chinwag", "oho")
  expect Voice.say.calls.map(call => call.args.word) == ["ello"]
}

test "the mouth speaks what the word's own village made of it, though the player has walked away"
    with test_tabs, Voice = MuteVoice {} {
  tab = open_tab("/")
  tab.click("Voice")
  start_whisper(tab, "Natterby", "hata")
  tab.type("Village", "Earshot")
  wait(2s)
  expect Voice.say.calls.map(call => call.args.word) == ["ada"]
}

test "the browser's own voice can be used" with test_tabs {
  tab = open_tab("/")
  tab.click("Voice")
  whisper(tab, "Chinwag", "hello")
  expect notes(tab) == ["hello → ello"] and tab.attribute("Voice", "aria-pressed") == "true"
}
