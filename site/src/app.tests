import test_tabs { css, open_tab }

test "the page opens on a grid that's partly solved and penciled in" with test_tabs {
  tab = open_tab("/")
  expect 36 <= tab.count(css(".digit")) <= 54
  expect tab.count(css(".mark")) >= 2 * (81 - tab.count(css(".digit")))
}
