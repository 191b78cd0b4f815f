import test_tabs { css, open_tab }

test "the help shows two changes in both orders, and then gets out of the way" with test_tabs {
  tab = open_tab("/")
  tab.click("How to play")
  expect tab.texts(css(".orders .echo")) == ["lupo → lub", "lupo → lup"]
  tab.click("To the river")
  expect tab.count(css("dialog")) == 0
}

test "the help explains crossing off and hints" with test_tabs {
  tab = open_tab("/")
  tab.click("How to play")
  expect tab.texts(css(".helps b")) == ["Cross off.", "Hint."]
}

test "the help mentions the box for a message of your own" with test_tabs {
  tab = open_tab("/")
  tab.click("How to play")
  expect tab.texts(css(".afterward b")) == ["Your own message."]
}

test "on a small phone, the help opens at its first step" with test_tabs {
  tab = open_tab("/")
  tab.resize(320, 568)
  tab.click("How to play")
  expect tab.bounding_box(css("dialog li:first-child")).y > 0.0
  tab.click("Close")
  expect tab.count(css("dialog")) == 0
}
