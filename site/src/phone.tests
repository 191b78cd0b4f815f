// The page on a small screen.
import test_tabs { css, open_tab }
import ./player { whisper }
import ./playthrough { label_truly }
import ./rules/atlas { Level }

with test_tabs

test "a word that the river has lengthened stays on a phone's screen" {
  tab = open_tab("/?river=scandal")
  tab.resize(320, 640)
  label_truly(tab, Level.scandal.plan().puzzle().river)
  whisper(tab, "Tale End", "mwmwmwmwmw")
  expect tab.texts(css(".mouth .spelling")) == ["muwumuwumuwumuwumuw"]
  expect not tab.overflows_horizontally(css("html"))
}
