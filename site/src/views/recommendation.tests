import test_tabs { BrowserTab, css, wait }
import ../testing/page { an_evening, choose_measure, open_evenings, progress_on, run_for, text_of }

with test_tabs

const limit_field = "Longest passenger's wait, in seconds"

// The recommended setting, and then those that are about as good.
fn advised(tab: BrowserTab) -> Text { text_of(tab, ".recommendation button") }

test "the recommendation of ten downpours follows the typed limit, without running again" {
  set_time_limit(300s)
  tab = open_evenings()
  run_for(tab, 10)
  finished = progress_on(tab)
  expect advised(tab) == "1.5 km, no wait|1.5 km, 10 s|1.5 km, 5 s"
  expect text_of(tab, ".best h3") == "Recommended: 1.5 km, no wait"
  expect text_of(tab, ".best tbody tr > :first-child")
    == "Completed trips|Cancellations|Empty driving|Passenger's wait"
  expect text_of(tab, ".best td:nth-child(2)") == "1,189.9|91.9|787.9 km|102.9 s"
  expect text_of(tab, ".best td:nth-child(3)") == "820.4|408.8|1,711.7 km|193.8 s"

  tab.type(limit_field, "103")
  expect advised(tab) == "1.5 km, no wait|1.5 km, 5 s"
  tab.type(limit_field, "99999999999999999999")
  expect advised(tab) == "1.5 km, no wait|1.5 km, 10 s|1.5 km, 5 s"
  tab.type(limit_field, "32")
  expect advised(tab) == "" and tab.is_visible("No setting has a mean wait within that limit.")
  for typed in ["1:30", "-5"] {
    tab.type(limit_field, typed)
    expect text_of(tab, ".mistake").starts_with("Type whole seconds")
    expect advised(tab) == "" and tab.count(css(".why-not")) == 0
  }

  // The grid's choices and a visit to another tab have no bearing on it.
  tab.type(limit_field, "102")
  choose_measure(tab, "Cancellations")
  tab.click("Every passenger")
  tab.click("Over many evenings")
  expect advised(tab) == "1.0 km, no wait|1.0 km, 5 s" and text_of(tab, ".mistake") == ""

  tab.click(css(".best button"))
  expect text_of(tab, ".dispatch .slider b") == "1.0 km|No wait"
  tab.click(css(".about-as-good button"))
  expect text_of(tab, ".dispatch .slider b") == "1.0 km|5 s"
  expect progress_on(tab) == finished
}

test "round the year's end, there's no recommendation until the fifth evening" {
  set_time_limit(300s)
  tab = open_evenings()
  tab.click("Monsoon")
  tab.type("Fleet", "7")
  tab.type("Day", "363")
  tab.click("5 evenings")
  run_for(tab, 4)
  expect advised(tab) == "" and text_of(tab, ".why-not").contains("until 5 evenings have finished")

  wait(an_evening)
  expect progress_on(tab)
    == "Monsoon, 220 riders. 5 of 5 evenings finished: days 363 to 365 and 1 to 2."
  expect text_of(tab, ".best button") == "1.0 km, 5 s" and tab.count(css(".why-not")) == 0
  expect tab.texts(css(".best td:nth-child(2)"))[0] == "1,437.0"
}
