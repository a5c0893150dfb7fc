import test_tabs { wait }
import ./helpers { open_game, year_of }

test "a longer cycle sings lower" {
  for cycle in 3..=19 { expect pitch_of(cycle) < pitch_of(cycle - 1) }
}

test "the sound is off until it's asked for, and the years go on with it" with test_tabs {
  tab = open_game()
  expect tab.attribute("Sound", "aria-pressed") == "false"
  tab.click("Sound")
  tab.click("Play")
  wait(5s)
  expect tab.attribute("Sound", "aria-pressed") == "true" and year_of(tab) == 7
}
