// The keyboard's place on the page.
import test_tabs { BrowserTab, css, open_tab }
import ./player { ask_for, confirm, label_the_prattle, pencil, stars, win_the_prattle }

with test_tabs

// The message has two hints, so the third press finds none left.
fn expect_focus_to_outlast_hints(tab: BrowserTab) {
  tab.focus("Hint")
  expect tab.is_enabled("Hint")
  for _ in 0..2 { tab.press("enter") }
  saved = tab.stored(:local, "logbook")
  tab.press("enter")
  expect tab.count(css(".clue")) == 2 and tab.stored(:local, "logbook") == saved
  expect tab.is_focused("Hint") and tab.attribute("Hint", "aria-disabled") == "true"
  tab.press("tab")
  expect not tab.is_focused("Rivers")
}

test "a message's last hint leaves the focus on Hint, where more presses count for nothing" {
  tab = open_tab("/")
  label_the_prattle(tab)
  tab.type("Village", "Earshot")
  expect_focus_to_outlast_hints(tab)
  expect stars(tab)[2] == "2 hints"
}

test "so does the last hint for a message of your own" {
  tab = open_tab("/")
  win_the_prattle(tab)
  ask_for(tab, "Natterby", "peter")
  expect_focus_to_outlast_hints(tab)
  expect stars(tab)[2] == "No hints"
}

type Stage = labeling | delivering | playing_on

fn play_to(tab: BrowserTab, stage: Stage) {
  match stage {
    :labeling => {
      confirm(tab, "Chinwag to the sea", "drop h everywhere")
      pencil(tab, "Earshot to Chinwag", "drop vowel at the end")
    }
    :delivering => label_the_prattle(tab)
    :playing_on => {
      win_the_prattle(tab)
      ask_for(tab, "Natterby", "peter")
    }
  }
}

test "no button in the top bar or the panel drops the focus, however often it's pressed" {
  set_time_limit(3m)
  tab = open_tab("/?river=prattle")
  play_to(tab, each(Stage.all))
  saved = tab.stored(:local, "logbook")

  // The labels to cross off are left out, since they share their words with the penciled one.
  buttons = "header button, .panel button:not(.chip)"
  var dropping = List<Text>()
  for name in tab.texts(css(buttons)) {
    tab.store(:local, "logbook", saved)
    tab.reload()
    tab.focus(css(buttons, text: name))
    for _ in 0..3 {
      if tab.is_visible("Wipe my notes") { tab.focus("Wipe my notes") }
      tab.press("enter")
      if tab.count(css(":focus")) == 0 {
        dropping.push(name)
        break
      }
    }
  }

  expect dropping == []
}
