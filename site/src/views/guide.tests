import test_tabs { BrowserTab, css, wait }
import ../rules/game { Entry, Journal }
import ./helpers { open_saved, year_of }

with test_tabs

// Half of the 3s go from Alder Hollow to Elm Ridge, where they will meet the 4s in year 13.
const threes_to_elm_ridge = Entry { year: 4, deed: :carry(0, 4, 3, :half) }

// Presses Play, and gives the year in which the years stop by themselves.
fn play(tab: BrowserTab) -> Int {
  tab.click("Swift")
  tab.click("Play")
  while tab.is_visible("Pause") { wait(200ms) }
  year_of(tab)
}

fn headlines(tab: BrowserTab) -> List<Text> { tab.texts(css(".guide b")) }

fn marked_twigs(tab: BrowserTab) -> List<Text> { tab.texts(css(".in-the-news")) }

test "Play stops for a cycle's last eggs, though their parents were of other cycles" {
  tab = open_saved(Journal { year: 4, entries: [threes_to_elm_ridge] })
  expect play(tab) == 7 and headlines(tab) == ["Hybrid 7s are in the twigs."]
  expect play(tab) == 13 and headlines(tab) == ["Last chance for the 7s."]
  expect marked_twigs(tab) == ["7 10k"]
}
