// The things that a player does, for the page tests to share.
import test_tabs { BrowserTab, css }

pub fn whisper(tab: BrowserTab, village: Str, word: Str) {
  tab.click(css(".sign", text: village))
  tab.type("Word", word)
  tab.click("Whisper")
}

pub fn notes(tab: BrowserTab) -> List<Text> { tab.texts(css(".notes .words")) }
