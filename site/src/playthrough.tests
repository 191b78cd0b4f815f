// Whole games, played through the page.
import test_tabs { BrowserTab, css, open_tab, wait }
import ./player { confirm, deliver_all, label_truly, pencil, stars }
import ./rules/atlas { Level }
import ./rules/river_id { RiverId }

with test_tabs

// Whispers where the player is standing, and returns what the mouth says.
fn say(tab: BrowserTab, word: Str) -> Text {
  tab.type("Word", word)
  tab.click("Whisper")
  wait(3s)
  tab.texts(css(".mouth")).join("")
}

fn choose_and_check(tab: BrowserTab, label: Str, replacing: Str = "Choose a label") {
  tab.click(css(".slot", text: replacing))
  tab.click(label)
  tab.click("Check this label")
}

test "the first game in README.md plays as it's shown" {
  set_time_limit(2m)
  tab = open_tab("/")
  tab.set_frame_rate(4)
  expect say(tab, "hotel") == "From Chinwag: otel"
  choose_and_check(tab, "drop h everywhere")
  expect tab.is_visible("Confirmed.")

  tab.click("On to Earshot")
  expect say(tab, "peta") == "From Earshot: pet"
  choose_and_check(tab, "drop vowel at the end")

  tab.click("On to Natterby")
  expect say(tab, "peta") == "From Natterby: peda"
  choose_and_check(tab, "p t k → b d g at the start")
  expect tab.texts(css(".rejection dd")) == ["ata", "ata", "ada"]
  choose_and_check(tab, "p t k → b d g between vowels", replacing: "p t k → b d g at the start")

  expect tab.texts(css(".request")) == ["more from Earshot", "water from Natterby"]
  expect say(tab, "more") == "From Earshot: mor"
  expect say(tab, "morea") == "From Earshot: more" and tab.is_visible("It arrived intact.")

  tab.click("On to Natterby")
  expect say(tab, "water") == "From Natterby: wader"
  expect say(tab, "wather") == "From Natterby: water"
  expect tab.attribute(css(".finale .star-row"), "aria-label") == "2 of 3 stars"
  expect stars(tab) == ["1 wrong label", "7 of 10 whispers", "No hints"]
}

test "every river of the atlas can be won on a phone, and so can a wild one" {
  set_time_limit(2m)
  id = each(Level.all.map(level => RiverId.mapped(level)) + [RiverId.wild(20270109)])
  puzzle = id.plan().puzzle()
  tab = open_tab("/?river={id.name()}")
  tab.resize(390, 800)
  label_truly(tab, puzzle.river)
  expect not tab.overflows_horizontally(css("html"))
  deliver_all(tab, puzzle)
  expect tab.attribute(css(".finale .star-row"), "aria-label") == "3 of 3 stars"
}

test "a player who only does as the hints say labels a river, with no wrong label" {
  set_time_limit(2m)
  tab = open_tab("/?river=chatter")
  tab.set_frame_rate(4)
  for village in ["Gabbleton", "Loose Lip", "Tidings"] {
    tab.type("Village", village)
    while tab.count(css(".verdict .primary")) == 0 {
      tab.click("Hint")
      if tab.value("Word") == "" { continue }
      tab.click("Whisper")
      wait(3s)
    }

    tab.click(css(".verdict .primary"))
  }

  expect tab.count(css(".tag.confirmed")) == 4
  expect tab.texts(css(".stars .shining")) == ["No wrong labels", "5 of 12 whispers"]
}

test "a waterfall's labels are rejected if they're in the wrong order" {
  tab = open_tab("/?river=chatter")
  confirm(tab, "Gabbleton to the sea", "drop consonant before a consonant")
  pencil(tab, "Loose Lip to the falls", "drop vowel at the end")
  expect not tab.is_visible("Check both labels")
  pencil(tab, "Loose Lip falls to Gabbleton", "p t k → b d g between vowels")
  tab.click("Check both labels")
  expect tab.texts(css(".rejection dd")) == ["ata", "at", "ad"]
  expect tab.count(css(".tag.rejected")) == 2
}
