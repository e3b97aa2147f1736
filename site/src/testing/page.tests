// Helpers for page tests.
import test_tabs { BrowserTab, css, open_tab, wait }
import ../state/background { Background }
import ../world/city { Meters }
import ../world/evening { Scenario }

pub fn open_at(second: Int) -> BrowserTab {
  tab = open_tab("/")
  tab.click("Pause")
  tab.type("Time", "{second}")
  tab
}

pub fn text_of(tab: BrowserTab, selector: Str) -> Text { tab.texts(css(selector)).join("|") }

// A drawing's path, or nothing if there's no such element.
pub fn path_of(tab: BrowserTab, selector: Str) -> Text { tab.attribute(css(selector), "d") else "" }

// In a test, a worker takes 10 ms for each of the ten steps of a study's evening.
pub const an_evening = 100ms

// Opens the page at 18:00, with the tab of many evenings showing.
pub fn open_evenings() -> BrowserTab {
  tab = open_at(3600)
  tab.click("Over many evenings")
  tab
}

// Runs a study, and waits until it's halfway through the evening after this many.
pub fn run_for(tab: BrowserTab, evenings: Int) {
  tab.click("Run")
  wait(an_evening * evenings + 55ms)
}

// Adds evenings from a day, and waits until it's halfway through the one after this many.
pub fn add_for(tab: BrowserTab, day: Int, evenings: Int) {
  tab.type("Day", "{day}")
  tab.click("Add")
  wait(an_evening * evenings + 55ms)
}

// The cell of a setting, named as in "2.0 km, 10 s".
pub fn cell_of(setting: Str) -> Text { css(".cell[aria-label^='{setting}:']") }

pub fn choose_measure(tab: BrowserTab, label: Str) {
  tab.click(css(".measures button", text: label))
}

pub data NoWorker {}

pub NoWorker is Background {
  fn try_radius(self, _scenario: Scenario, _radius: Meters) -> Background.try_radius { :no_worker }

  fn start(self) -> Background.start { :no_worker }
}
