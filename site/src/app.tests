import test_tabs { css, open_tab }

with test_tabs

test "the table is laid with six dishes, three of them full" {
  tab = open_tab("/")
  expect tab.count(css(".scene .dish")) == 6 and tab.count(css(".scene .tea")) == 3
}
