import test_tabs { open_tab }
import ./player { notes, whisper }

data MuteVoice {}

MuteVoice is Voice {
  fn say(self, _word: Str) {}
}

test "the mouth speaks what arrives, but only while its voice is on"
    with test_tabs, Voice = MuteVoice {} {
  tab = open_tab("/")
  whisper(tab, "Chinwag", "aha")
  tab.click("Voice")
  whisper(tab, "Chinwag", "hello")
  tab.click("Voice")
  whisper(tab, "Chinwag", "oho")
  expect Voice.say.calls.map(call => call.args.word) == ["ello"]
}

test "the browser's own voice can be used" with test_tabs {
  tab = open_tab("/")
  tab.click("Voice")
  whisper(tab, "Chinwag", "hello")
  expect notes(tab) == ["hello → ello"] and tab.attribute("Voice", "aria-pressed") == "true"
}
