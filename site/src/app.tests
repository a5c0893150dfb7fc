import test_tabs { css, open_tab }

with test_tabs

test "the page opens on year 1, and a year passes at a press" {
  tab = open_tab("/")
  expect tab.texts(css(".year")) == ["Year 1"]
  tab.click("Next year")
  expect tab.texts(css(".year")) == ["Year 2"]
}
