// The things that a player does, for the page tests to share.
import test_tabs { BrowserTab, css, wait }
import ./rules/puzzle { Puzzle }
import ./rules/river { River, Stretch }
import ./rules/wording { describe, name_stretch }

pub fn start_whisper(tab: BrowserTab, village: Str, word: Str) {
  tab.click(css(".sign", text: village))
  tab.type("Word", word)
  tab.click("Whisper")
}

// Whispers a word, and waits for it to reach the sea.
pub fn whisper(tab: BrowserTab, village: Str, word: Str) {
  tab.set_frame_rate(4)
  start_whisper(tab, village, word)
  wait(3s)
}

pub fn notes(tab: BrowserTab) -> List<Text> { tab.texts(css(".notes .words")) }

// `stretch` is the name of one that has no label yet.
pub fn pencil(tab: BrowserTab, stretch: Str, label: Str) {
  tab.click("{stretch}: no label")
  tab.click(label)
}

// Presses a label in the list, to cross it off or to restore it. `part` is 1 below a waterfall.
pub fn toggle_cross(tab: BrowserTab, label: Str, part: Int = 0) {
  tab.click(css("#suspects-{part} button", text: label))
}

pub fn crosses(tab: BrowserTab, part: Int = 0) -> List<Text> {
  tab.texts(css("#suspects-{part} [aria-pressed=true]"))
}

pub fn stars(tab: BrowserTab) -> List<Text> { tab.texts(css(".stars li")) }

pub fn tags(tab: BrowserTab) -> List<Text> { tab.texts(css(".tag")) }

pub fn confirm(tab: BrowserTab, stretch: Str, label: Str) {
  pencil(tab, stretch, label)
  tab.click("Check this label")
}

pub fn ask_for(tab: BrowserTab, village: Str, message: Str) {
  tab.click(css(".sign", text: village))
  tab.type("Your own message", message)
  tab.click("Ask for it")
}

pub fn start_over(tab: BrowserTab) {
  tab.click("Start over")
  tab.click("Wipe my notes")
}

pub fn choose_river(tab: BrowserTab, title: Str) {
  tab.click("Rivers")
  tab.click(css("nav b", text: title))
}

pub fn label_truly(tab: BrowserTab, river: River) {
  for number, village in river.villages {
    for part, change in village.reach {
      pencil(tab, name_stretch(river, Stretch { village: number, part }), describe(change))
    }

    tab.click(if village.reach.size == 1 { "Check this label" } else { "Check both labels" })
  }
}

// Wins a river that has been labeled.
pub fn deliver_all(tab: BrowserTab, puzzle: Puzzle) {
  for request in puzzle.requests {
    whisper(tab, puzzle.river.villages[request.village].name, request.source)
  }
}

pub fn win(tab: BrowserTab, puzzle: Puzzle) {
  label_truly(tab, puzzle.river)
  deliver_all(tab, puzzle)
}

pub fn label_the_prattle(tab: BrowserTab) {
  confirm(tab, "Chinwag to the sea", "drop h everywhere")
  confirm(tab, "Earshot to Chinwag", "drop vowel at the end")
  confirm(tab, "Natterby to Chinwag", "p t k → b d g between vowels")
}

pub fn win_the_prattle(tab: BrowserTab) {
  label_the_prattle(tab)
  whisper(tab, "Earshot", "moreo")
  whisper(tab, "Natterby", "wather")
}
