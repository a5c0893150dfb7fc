// What the page tests share.
import json
import test_tabs { BrowserTab, TestColor, css, open_blank_tab, wait }
import ../rules/game { Entry, Journal }

pub const plant_far_oaks = Entry { year: 1, deed: :plant(5) }
pub const sevens_to_chestnut_dell = Entry { year: 7, deed: :carry(0, 2, 7, :all) }

pub const warning = "If you do nothing, those in the forest won't lay again."

pub fn open_game(is_touch: Bool = false) -> BrowserTab {
  tab = open_blank_tab()
  if is_touch { tab.add_touch_screen() }
  visit_page(tab)
  tab
}

pub fn open_saved(journal: Journal) -> BrowserTab {
  tab = open_blank_tab()
  tab.store(:local, "forest", json.encode(journal))
  visit_page(tab)
  tab
}

// Frames are slow to draw without a GPU, so the tests ask for few of them.
fn visit_page(tab: BrowserTab) {
  tab.visit("/")
  tab.set_frame_rate(5)
}

// It gives any news its half second, as a keeper who reads it would.
pub fn pass_years(tab: BrowserTab, years: Int) {
  for _ in 0..years {
    if tab.count(css(".guide.urgent")) > 0 { wait(500ms) }
    tab.click("Next year")
  }
}

// Chooses a year on the spiral, where none is chosen yet, and asks to turn back to it.
pub fn turn_back_to(tab: BrowserTab, year: Int) {
  tab.focus(css(".spiral"))
  for _ in year..year_of(tab) { tab.press("left") }
  tab.click("Turn back to it")
}

pub fn toggle_pause_for_news(tab: BrowserTab) {
  tab.click("More")
  tab.click("Pause for news")
  tab.press("escape")
}

// The color at a point of a canvas, in the units of a picture that is `width` across.
pub fn color_in(tab: BrowserTab, canvas: Str, width: F64, x: F64, y: F64) -> TestColor {
  scale = tab.bounding_box(css(canvas)).width / width
  tab.color_at(css(canvas), x * scale, y * scale)
}

pub fn rgb(color: TestColor) -> (Int, Int, Int) { (color.r, color.g, color.b) }

// What each twig in a grove says, such as "5 40k".
pub fn twigs_in(tab: BrowserTab, site: Int) -> List<Text> { tab.texts(css("#plot-{site} .twig")) }

pub fn carry(tab: BrowserTab, cycle: Int, from: Str, to: Str) {
  tab.click("Twig of {cycle}s in {from}")
  tab.click("Hang it in {to}")
}

pub fn year_of(tab: BrowserTab) -> Int {
  tab.texts(css(".year b"))[0].to_int() else panic("the year isn't a number")
}

// The bold words in the strip.
pub fn headlines(tab: BrowserTab) -> List<Text> { tab.texts(css(".guide b")) }

// The line under the honor that the strip suggests.
pub fn hint(tab: BrowserTab) -> Text { tab.texts(css(".guide p.muted")).join("\n") }

pub fn expect_game(tab: BrowserTab, year: Int, entries: List<Entry>) {
  saved = tab.stored(:local, "forest") else panic("nothing is saved")
  expect year_of(tab) == year and json.decode<Journal>(saved) == Journal { year, entries }
}

pub fn open_plans(tab: BrowserTab, cycle: Int) {
  tab.click("Plans")
  tab.type("Cycle to breed", "{cycle}s")
}

pub fn plans_in(tab: BrowserTab) -> List<Text> { tab.texts(css(".plans .what")) }

// Follows the plan that's at this place in a cycle's list.
pub fn follow(tab: BrowserTab, cycle: Int, place: Int = 1) {
  open_plans(tab, cycle)
  tab.click(css(".plans li:nth-child({place}) button"))
}

// What the notebook says of the plan that's followed, or nothing if there's none.
pub fn followed_in(tab: BrowserTab) -> Text {
  tab.click("Plans")
  tab.texts(css(".followed .what")).join("\n")
}

// Leaves out the honors that are earned along the way.
pub fn notices_in(tab: BrowserTab) -> List<Text> {
  notices = tab.texts(css(".toast")).map(notice => notice.replace(" ×", ""))
  notices.filter(notice => not notice.starts_with("Honor earned"))
}
