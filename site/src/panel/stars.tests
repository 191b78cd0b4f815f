import test_tabs { css, open_tab }
import ../player { confirm, start_over, whisper, win_the_prattle }

with test_tabs

test "a clean win earns three stars, and shows the whole message" {
  tab = open_tab("/")
  whisper(tab, "Chinwag", "aha")
  win_the_prattle(tab)
  expect tab.texts(css(".phrase")) == ["“more water”"] and tab.count(css(".ship.dressed")) == 1
  expect tab.attribute(css(".star-row"), "aria-label") == "3 of 3 stars"
  expect tab.texts(css(".stars .shining")) == ["No wrong labels", "3 of 10 whispers", "No hints"]
}

test "a wrong label and a hint each cost a star" {
  tab = open_tab("/")
  confirm(tab, "Chinwag to the sea", "drop vowel at the end")
  tab.click(css(".slot"))
  tab.click("drop h everywhere")
  tab.click("Check this label")
  confirm(tab, "Earshot to Chinwag", "drop vowel at the end")
  confirm(tab, "Natterby to Chinwag", "p t k → b d g between vowels")
  tab.click("Hint")
  tab.click("Hint")
  whisper(tab, "Earshot", "morea")
  expect tab.count(css(".finale")) == 0 and tab.count(css(".ship.dressed")) == 0
  whisper(tab, "Natterby", "wather")
  expect tab.texts(css(".stars li")) == ["1 wrong label", "2 of 10 whispers", "2 hints"]
  expect tab.texts(css(".stars .shining")) == ["2 of 10 whispers"]
  expect tab.count(css(".star-row .shining")) == 1
}

test "a whisper too many costs a star in this game, but not the best that the river has earned" {
  set_time_limit(2m)
  tab = open_tab("/")
  win_the_prattle(tab)
  start_over(tab)
  for _ in 0..9 { whisper(tab, "Chinwag", "aha") }
  win_the_prattle(tab)
  expect tab.texts(css(".stars li")) == ["No wrong labels", "11 of 10 whispers", "No hints"]
  expect tab.texts(css(".stars .shining")) == ["No wrong labels", "No hints"]
  expect tab.attribute(css(".finale .star-row"), "aria-label") == "2 of 3 stars"
  tab.click("Rivers")
  expect tab.attribute(css("nav .star-row"), "aria-label") == "3 of 3 stars"
}
