// The keyboard's place on the page.
import test_tabs { BrowserTab, css, open_tab }
import ./player { ask_for, label_the_prattle, stars, win_the_prattle }

with test_tabs

// The message has two hints, so the third press finds none left.
fn expect_focus_to_outlast_hints(tab: BrowserTab) {
  tab.focus("Hint")
  expect tab.is_enabled("Hint")
  for _ in 0..2 { tab.press("enter") }
  saved = tab.stored(:local, "logbook")
  tab.press("enter")
  expect tab.count(css(".clue")) == 2 and tab.stored(:local, "logbook") == saved
  expect tab.is_focused("Hint") and tab.attribute("Hint", "aria-disabled") == "true"
  tab.press("tab")
  expect not tab.is_focused("Rivers")
}

test "a message's last hint leaves the focus on Hint, where more presses count for nothing" {
  tab = open_tab("/")
  label_the_prattle(tab)
  tab.type("Village", "Earshot")
  expect_focus_to_outlast_hints(tab)
  expect stars(tab)[2] == "2 hints"
}

test "so does the last hint for a message of your own" {
  tab = open_tab("/")
  win_the_prattle(tab)
  ask_for(tab, "Natterby", "peter")
  expect_focus_to_outlast_hints(tab)
  expect stars(tab)[2] == "No hints"
}
