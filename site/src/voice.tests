import test_tabs { BrowserTab, open_tab, wait }
import ./player { choose_river, notes, start_over, start_whisper, whisper }

data MuteVoice {}

MuteVoice is Voice {
  fn say(self, _word: Str) {}
}

test "the mouth speaks what arrives, but only while its voice is on"
    with test_tabs, Voice = MuteVoice {} {
  tab = open_tab("/")
  whisper(tab, "Chinwag", "aha")
  tab.click("Voice")
  whisper(tab, "Chinwag", "hello")
  tab.click("Voice")
  whisper(tab, "Chinwag", "oho")
  expect Voice.say.calls.map(call => call.args.word) == ["ello"]
}

test "the mouth speaks what the word's own village made of it, though the player has walked away"
    with test_tabs, Voice = MuteVoice {} {
  tab = open_tab("/")
  tab.click("Voice")
  start_whisper(tab, "Natterby", "hata")
  tab.type("Village", "Earshot")
  wait(2s)
  expect Voice.say.calls.map(call => call.args.word) == ["ada"]
}

test "the browser's own voice can be used" with test_tabs {
  tab = open_tab("/")
  tab.click("Voice")
  whisper(tab, "Chinwag", "hello")
  expect notes(tab) == ["hello → ello"] and is_voice_on(tab)
}

fn is_voice_on(tab: BrowserTab) -> Bool { tab.attribute("Voice", "aria-pressed") == "true" }

test "the voice stays on after a reload, on another river, and after starting over"
    with test_tabs, Voice = MuteVoice {} {
  tab = open_tab("/")
  expect not is_voice_on(tab)
  tab.click("Voice")
  tab.reload()
  expect is_voice_on(tab)
  choose_river(tab, "The Tattle")
  expect is_voice_on(tab)
  whisper(tab, "Inkling", "bad")
  start_over(tab)
  expect is_voice_on(tab)
}
