import test_tabs { css, open_tab }

test "the coat is drawn" with test_tabs {
  tab = open_tab("/")
  expect tab.count(css(".diamonds .diamond")) == 31
}
