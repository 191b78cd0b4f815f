import test_tabs { css, open_tab }

test "the help shows two changes in both orders, and then gets out of the way" with test_tabs {
  tab = open_tab("/")
  tab.click("How to play")
  expect tab.texts(css(".orders .echo")) == ["lupo → lub", "lupo → lup"]
  tab.click("To the river")
  expect tab.count(css("dialog")) == 0
}
