import test_tabs { css, wait }
import ./helpers { carry, open_game, pass_years }

with test_tabs

test "the guide leads a new keeper from one honor to the next" {
  tab = open_game()
  expect tab.has_text(css(".guide"), "Press Play")
  pass_years(tab, 1)
  expect tab.texts(css(".guide p")) == [
    "Next: Raise a chorus of 7s. That takes 10,000 that survive the birds.",
    "Their first eggs will be laid in Alder Hollow in year 7.",
  ]
  pass_years(tab, 5)
  carry(tab, 7, "Alder Hollow", "Chestnut Dell")
  expect tab.has_text(css(".guide"), "Next: Plant a wood in a clearing.")
  tab.click("Plant a wood in Far Oaks")
  expect tab.has_text(css(".guide"), "Next: Raise a chorus of 11s.")
  expect tab.has_text(css(".guide"), "Carry twigs so that the 4s and 7s come up together.")
}

test "an honor is announced once, and listed with its year" {
  tab = open_game()
  pass_years(tab, 6)
  carry(tab, 7, "Alder Hollow", "Chestnut Dell")
  carry(tab, 4, "Alder Hollow", "Beech Hill")
  wait(200ms)
  expect tab.count(css(".toast")) == 1 and tab.has_text(css(".toast"), "Foster parent")
  tab.click("Honors 1/10")
  expect tab.texts(css(".honors .when")) == ["on course for year 21", "earned in year 7"]
}
