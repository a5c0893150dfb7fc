import test_tabs { css, open_tab }

with test_tabs

test "the page opens on year 1, and a year passes at a press" {
  tab = open_tab("/")
  expect tab.texts(css(".year")) == ["Year 1"]
  tab.click("Next year")
  expect tab.texts(css(".year")) == ["Year 2"]
}

test "trees stand in a wood, and not in a clearing" {
  tab = open_tab("/")
  scale = tab.bounding_box(css(".scenery")).width / 960.0
  crown = tab.color_at(css(".scenery"), 76.0 * scale, 210.0 * scale)
  sunset = tab.color_at(css(".scenery"), 556.0 * scale, 210.0 * scale)
  expect crown.g > crown.r and sunset.r > sunset.g
}
