import test_tabs { BrowserTab, css, open_blank_tab, open_tab }
import time
import ./player { choose_river, notes, start_whisper, whisper, win_the_prattle }

with test_tabs

fn title(tab: BrowserTab) -> Text { tab.texts(css(".title h2")).join("") }

test "each river keeps its own notes, and the list says how far each has got" {
  tab = open_tab("/")
  win_the_prattle(tab)
  tab.click("On to The Tattle")
  expect title(tab) == "The Tattle" and notes(tab).is_empty()
  whisper(tab, "Inkling", "bad")

  tab.click("Rivers")
  expect tab.attribute(css("nav .star-row"), "aria-label") == "3 of 3 stars"
  expect tab.texts(css("nav small"))[..2] == ["Begun", "Unexplored"]
  expect tab.texts(css("nav [aria-current] b")) == ["The Tattle"]
  tab.press("escape")
  choose_river(tab, "The Prattle")
  expect tab.count(css("dialog")) == 0 and tab.is_visible("“more water”")
}

test "a reload stays on a won river, and a fresh visit opens the next" {
  tab = open_tab("/")
  win_the_prattle(tab)
  tab.reload()
  expect title(tab) == "The Prattle"
  tab.visit("/")
  expect title(tab) == "The Tattle"
}

test "an address that names no river opens the first" {
  tab = open_tab("/?river=nile")
  expect title(tab) == "The Prattle" and tab.address() == "/?river=prattle"
}

test "an address is rewritten to name the river that it opened" {
  (asked, opened, name) = each(
    ("007", "Wild River 7", "7"),
    ("4294967295", "Wild River 4294967295", "4294967295"),
    ("4294967296", "The Prattle", "prattle"),
    ("Tattle", "The Prattle", "prattle"),
  )
  tab = open_tab("/?river={asked}")
  expect title(tab) == opened and tab.address() == "/?river={name}"
}

test "going back to a smaller river drops the village, the word and the dialog of the larger" {
  tab = open_tab("/")
  choose_river(tab, "The Hearsay")
  start_whisper(tab, "Chitchat", "mad")
  tab.type("Word", "half")
  tab.click("Choose a label")
  tab.back()
  expect tab.is_visible("Heard from Chinwag") and tab.value("Word") == ""
  expect tab.count(css("dialog")) == 0 and tab.count(css(".drifter")) == 0
  tab.forward()
  tab.type("Village", "Chitchat")
  expect notes(tab) == ["mad → mat"]
}

test "a wild river's address gives a friend the same river" {
  tab = open_tab("/")
  tab.click("Rivers")
  tab.click("Find a wild river")
  friend = open_tab(tab.address(), browser: "friend")
  expect title(tab).starts_with("Wild River ") and title(friend) == title(tab)
  expect friend.texts(css(".sign")) == tab.texts(css(".sign"))
  expect friend.texts(css(".suspects li")) == tab.texts(css(".suspects li"))
}

// At any hour, one of the two islands has a different date from UTC.
test "today's river has the player's own date for its number" {
  (zone, offset) = each(("UTC", 0h), ("Pacific/Kiritimati", 14h), ("Pacific/Pago_Pago", -11h))
  tab = open_blank_tab()
  tab.set_time_zone(zone)
  tab.visit("/")
  choose_river(tab, "Today's river")
  digits = "{time.date(Clock.now() + offset)}".replace("-", "")
  expect title(tab) == "Wild River {digits}"
}
