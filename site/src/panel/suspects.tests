import test_tabs { css, open_blank_tab, open_tab }
import ../player { confirm, crosses, pencil, tags, toggle_cross }

with test_tabs

test "a cross rubs out its label, keeps to its stretch, outlasts a reload and costs nothing" {
  tab = open_tab("/")
  pencil(tab, "Earshot to Chinwag", "drop vowel at the end")
  toggle_cross(tab, "drop vowel at the end")
  expect tags(tab) == ["?", "?", "?"]

  tab.reload()
  for village in ["Natterby", "Chinwag"] {
    tab.type("Village", village)
    expect crosses(tab) == []
  }

  tab.type("Village", "Earshot")
  expect crosses(tab) == ["drop vowel at the end"]
  pencil(tab, "Earshot to Chinwag", "drop vowel at the end")
  expect tags(tab) == ["?", "drop vowel at the end", "?"] and crosses(tab) == []
  expect tab.texts(css(".stars .shining")) == ["No wrong labels", "0 of 10 whispers", "No hints"]
}

test "a label is crossed off and restored by keyboard, which keeps its place" {
  tab = open_tab("/")
  label = "Cross off drop h everywhere, for Chinwag to the sea"
  tab.focus(label)
  tab.press("enter")
  expect crosses(tab) == ["drop h everywhere"] and tab.is_focused(label)
  tab.press("space")
  expect crosses(tab) == []
}

test "a label is crossed off and restored by touch" {
  tab = open_blank_tab()
  tab.add_touch_screen()
  tab.visit("/")
  label = "Cross off drop h everywhere, for Chinwag to the sea"
  tab.tap(label)
  expect crosses(tab) == ["drop h everywhere"]
  tab.tap(label)
  expect crosses(tab) == []
}

test "a waterfall has a list for each side" {
  tab = open_tab("/?river=chatter")
  expect tab.count(css(".suspects")) == 1 and tab.count(css("h4")) == 0
  tab.type("Village", "Loose Lip")
  toggle_cross(tab, "drop vowel at the end", part: 1)
  expect tab.texts(css("h4")) == ["Above the falls", "Below the falls"]
  expect crosses(tab, part: 0) == [] and crosses(tab, part: 1) == ["drop vowel at the end"]
}

test "once a stretch is confirmed, its labels are only listed" {
  tab = open_tab("/")
  toggle_cross(tab, "drop vowel at the end")
  expect tab.count(css(".suspects button")) == 6
  confirm(tab, "Chinwag to the sea", "drop h everywhere")
  expect tab.count(css(".suspects li")) == 6 and tab.count(css(".suspects button")) == 0
}
