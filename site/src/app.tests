import test_tabs { css, open_tab }

test "the map has a sign for each village, and water for each stretch" with test_tabs {
  tab = open_tab("/")
  expect tab.texts(css(".sign"))
    == ["Last Word", "Murmurby", "Aside", "Old Wives", "Small Talk", "Chitchat"]
  expect tab.count(css(".current")) == 8 and tab.count(css(".waterfall")) == 2
}
