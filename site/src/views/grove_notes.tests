import test_tabs { css, wait }
import ./helpers { carry, open_game, pass_years, year_of }

with test_tabs

test "a grove's notes give its first summer" {
  tab = open_game()
  expect tab.texts(css(".wood-note")) == ["Twigs for 40,000 eggs. The wood will fall in year 130."]
  expect tab.texts(css(".bird-note"))
    == ["40 birds can eat 1,000 cicadas. Next year there will be 60 birds."]
  expect tab.texts(css(".summer li")) == ["3 6,000 came up, and 1,000 were eaten."]

  // In year 15 there are 727 birds for 15,096 of the 4s, and in 22, 1,551 for 32,296 of the 3s.
  expect tab.texts(css(".waiting li")) == [
    "4 20,000 nymphs. Eaten up in year 15. Year 3",
    "3 20,000 eggs. Eaten up in year 22. Year 4",
  ]
}

test "two broods that come up together share the loss" {
  tab = open_game()
  pass_years(tab, 6)
  expect tab.texts(css("#plot-0 .birds")) == ["120 birds"]
  expect tab.texts(css(".summer li"))
    == ["4 40,000 came up, and 1,500 were eaten.", "3 40,000 came up, and 1,500 were eaten."]
}

test "a clearing's notes follow it as it's planted and given a twig" {
  tab = open_game()
  tab.click("Look at Far Oaks")
  expect tab.texts(css(".wood-note")) == ["A clearing, with no twigs to lay in."]
  expect tab.is_visible("No brood is waiting here.")
  tab.click("Plant a wood in Far Oaks")
  expect tab.texts(css(".wood-note")) == ["Newly planted. It will fall in year 221."]
  carry(tab, 5, "Beech Hill", "Far Oaks")
  tab.click("Run to year 6, for the 5s")
  wait(1s)
  expect year_of(tab) == 6
  expect tab.texts(css(".wood-note")) == ["Twigs for 10,000 eggs. The wood will fall in year 221."]
}
