import test_tabs { BrowserTab, becomes_true, css, wait }
import ../rules/long_game { long_game_until }
import ./helpers { carry, open_game, open_saved, pass_years }

with test_tabs

test "the guide leads a new keeper from one honor to the next" {
  tab = open_game()
  expect tab.has_text(css(".guide"), "Press Play")
  pass_years(tab, 1)
  expect tab.texts(css(".guide p")) == [
    "Next: Raise a chorus of 7s. That takes 10,000 that survive the birds.",
    "Their first eggs will be laid in Alder Hollow in year 7.",
  ]
  pass_years(tab, 5)
  carry(tab, 7, "Alder Hollow", "Chestnut Dell")
  expect tab.has_text(css(".guide"), "Next: Plant a wood in a clearing.")
  tab.click("Plant a wood in Far Oaks")
  expect tab.has_text(css(".guide"), "Next: Raise a chorus of 11s.")
  expect tab.has_text(css(".guide"), "Carry twigs so that the 4s and 7s come up together.")
}

test "an honor is announced once, and listed with its year" {
  tab = open_game()
  pass_years(tab, 6)
  carry(tab, 7, "Alder Hollow", "Chestnut Dell")
  carry(tab, 4, "Alder Hollow", "Beech Hill")
  wait(200ms)
  expect tab.count(css(".toast")) == 1 and tab.has_text(css(".toast"), "Foster parent")
  tab.click("Honors 1/10")
  expect tab.texts(css(".honors .when")) == ["on course for year 21", "earned in year 7"]
}

fn announces_planting(tab: BrowserTab) -> Bool {
  tab.texts(css(".toast")).any(notice => notice.starts_with("Honor earned: Shade for others"))
}

test "an honor is announced whenever a move earns it, but not when Redo brings it back" {
  tab = open_game()
  tab.click("Plant a wood in Far Oaks")
  expect announces_planting(tab)
  expect becomes_true(20s, () => tab.count(css(".toast")) == 0)
  tab.click("Undo")
  expect tab.is_visible("Honors 0/10")
  tab.click("Redo")
  wait(200ms)
  expect tab.is_visible("Honors 1/10") and tab.count(css(".toast")) == 0
  tab.click("Undo")
  tab.click("Plant a wood in Far Oaks")
  expect announces_planting(tab)
}

test "an honor is announced only in the window that earned it, and counted in both" {
  (first, second) = (open_game(), open_game())
  first.click("Plant a wood in Far Oaks")
  wait(200ms)
  expect announces_planting(first) and second.count(css(".toast")) == 0
  expect first.is_visible("Honors 1/10") and second.is_visible("Honors 1/10")
}

test "an honor that's on course isn't suggested, and isn't counted yet" {
  tab = open_saved(long_game_until(970))
  expect tab.texts(css(".guide p")) == ["You have earned every honor, or are on course for it."]
  expect tab.is_visible("Honors 9/10")
}
