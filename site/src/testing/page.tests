// Helpers for page tests, which open the page, read it and run its studies.
import test_tabs { BrowserTab, css, open_blank_tab, wait }
import ../state/background { Background }

pub data Screen { width: Int, height: Int, is_touch: Bool }

pub const phone = Screen { width: 390, height: 800, is_touch: true }
pub const tablet = Screen { width: 820, height: 1180, is_touch: true }
pub const half_desk = Screen { width: 960, height: 1080, is_touch: false }

// Opens the page, paused at this second. It uses the keyboard, so that the test's own first press
// is never taken for a second one.
pub fn open_at(second: Int, link: Str = "/", screen: Screen? = none) -> BrowserTab {
  tab = open_blank_tab()
  if screen is some(chosen) {
    if chosen.is_touch { tab.add_touch_screen() }
    tab.resize(chosen.width, chosen.height)
  }

  tab.visit(link)
  tab.press_in("Pause", "enter")
  tab.type("Time", "{second}")
  tab
}

// Opens the page at 18:00, with the tab of many evenings showing.
pub fn open_evenings() -> BrowserTab {
  tab = open_at(3600)
  tab.click("Over many evenings")
  tab
}

// Opens the page at 17:10:00, with a study that has finished this many of its five evenings.
pub fn open_with_study(screen: Screen, evenings: Int) -> BrowserTab {
  tab = open_at(600, screen: screen)
  tab.click("Over many evenings")
  tab.click("5 evenings")
  run_for(tab, evenings)
  tab.press_in("Stop", "enter")
  wait(1s)
  tab
}

pub fn text_of(tab: BrowserTab, selector: Str) -> Text { tab.texts(css(selector)).join("|") }

// A drawing's path, or nothing if there's no such element.
pub fn path_of(tab: BrowserTab, selector: Str) -> Text { tab.attribute(css(selector), "d") else "" }

pub fn clock_on(tab: BrowserTab) -> Text { text_of(tab, ".clock b") }

// The radius, the pool time and the fleet.
pub fn sliders_on(tab: BrowserTab) -> Text { text_of(tab, ".slider b") }

pub fn weather_on(tab: BrowserTab) -> Text { text_of(tab, ".storms [aria-pressed=true]") }

// The line that says how far a study has got.
pub fn progress_on(tab: BrowserTab) -> Text { text_of(tab, ".progress") }

// The evening, the clock, the settings and the study, as the page shows them.
pub fn experiment_on(tab: BrowserTab) -> Text {
  "Day {tab.value("Day")}|{weather_on(tab)}|{clock_on(tab)}|{sliders_on(tab)}|{progress_on(tab)}"
}

// The cell of a setting, named as in "2.0 km, 10 s", or else a part of that cell.
pub fn cell_of(setting: Str, part: Str = "") -> Text {
  css(".cell[aria-label^='{setting}:'] {part}")
}

// The figure and the difference in the cell of the console's setting.
pub fn chosen_cell_on(tab: BrowserTab) -> Text {
  text_of(tab, ".cell[aria-pressed=true] :is(b, small)")
}

pub fn choose_measure(tab: BrowserTab, label: Str) {
  tab.click(css(".measures button", text: label))
}

pub fn choose_baseline(tab: BrowserTab, label: Str) {
  tab.click(css(".baseline button", text: label))
}

// In a test, a worker takes 10 ms for each of the ten steps of a study's evening.
pub const an_evening = 100ms

// This is in the middle of a step, so it never ties with the end of one.
pub const half_an_evening = 55ms

// Runs a study, and waits until it's halfway through the evening after this many.
pub fn run_for(tab: BrowserTab, evenings: Int) {
  tab.click("Run")
  wait(an_evening * evenings + half_an_evening)
}

// Adds evenings from a day, and waits until it's halfway through the one after this many.
pub fn add_for(tab: BrowserTab, day: Int, evenings: Int) {
  tab.type("Day", "{day}")
  tab.click("Add")
  wait(an_evening * evenings + half_an_evening)
}

// A test can take the worker away and give it back, by setting `Background.has_worker`.
pub shared type FakeBackground { pub has_worker: Bool }

pub FakeBackground is Background {
  fn allows_worker(self) -> Bool { @has_worker }
}
