import test_tabs { BrowserTab, css, wait }
import ../testing/page {
  an_evening, cell_of, choose_baseline, choose_measure, open_evenings, progress_on, run_for,
  text_of,
}

with test_tabs

// What a cell draws: its mean, its difference and any mark.
fn drawn(tab: BrowserTab, setting: Str) -> Text {
  marks = ["better", "worse"].filter(name => tab.count(cell_of(setting, ".mark-{name}")) == 1)
  (tab.texts(cell_of(setting, ":is(b, small)")) + marks.map(name => Text(name))).join(" ")
}

fn is_tinted_worse(tab: BrowserTab, setting: Str) -> Bool {
  tab.count(cell_of(setting, ".tint.worse")) == 1
}

test "a cell has its mean, difference and mark over ten downpours, for each measure and baseline" {
  set_time_limit(300s)
  tab = open_evenings()
  run_for(tab, 10)
  expect progress_on(tab) == "Downpour, 160 riders. 10 of 10 evenings finished: days 1 to 10."
  expect drawn(tab, "2.0 km, 10 s") == "1,174.6 +2.0"
  expect drawn(tab, "3.0 km, 20 s") == "1,144.6 +7.5 better"
  expect drawn(tab, "1.0 km, 10 s") == "1,156.1 −7.7 worse"
  expect tab.name_of(cell_of("1.0 km, 10 s")) == "1.0 km, 10 s: 1,156.1, −7.7, steadily worse"
  expect is_tinted_worse(tab, "1.0 km, 10 s") and not is_tinted_worse(tab, "3.0 km, 20 s")
  expect text_of(tab, ".cell[aria-label*='no wait'] small") == "0.0|0.0|0.0|0.0|0.0|0.0|0.0"
  expect tab.count(css(".cell[aria-label*='no wait'] .mark")) == 0

  choose_baseline(tab, "Nearest rider")
  expect drawn(tab, "2.0 km, 10 s") == "1,174.6 +354.2 better"
  expect drawn(tab, "400 m, no wait") == "836.9 +16.5"

  choose_baseline(tab, "Same radius, no wait")
  choose_measure(tab, "Cancellations")
  expect drawn(tab, "no radius, 30 s") == "135.3 −33.0 better"
  expect not is_tinted_worse(tab, "no radius, 30 s")
  choose_measure(tab, "Empty driving")
  expect drawn(tab, "1.5 km, 10 s") == "760.5 −27.4 better"
  choose_measure(tab, "Passenger's wait")
  expect drawn(tab, "1.0 km, 5 s") == "74.5 +2.0" and is_tinted_worse(tab, "1.0 km, 5 s")
}

test "twenty downpours round a half away from zero, and need eighteen for a mark" {
  set_time_limit(300s)
  tab = open_evenings()
  tab.click("20 evenings")
  run_for(tab, 20)
  expect drawn(tab, "2.0 km, 10 s") == "1,183.4 −2.3"
  expect drawn(tab, "no radius, 5 s").ends_with("better")
  expect tab.count(cell_of("3.0 km, 20 s", ".mark")) == 0
}

test "the grid follows each finished evening, and has no marks until the fifth" {
  set_time_limit(300s)
  tab = open_evenings()
  run_for(tab, 0)
  expect tab.count(css(".cell")) == 0
  wait(an_evening)
  expect drawn(tab, "2.0 km, 10 s") == "1,168.0 +10.0" and tab.count(css(".cell .mark")) == 0
  wait(an_evening * 3)
  expect tab.count(css(".cell")) == 49 and tab.count(css(".cell .mark")) == 0
  wait(an_evening)
  expect drawn(tab, "700 m, 60 s").ends_with("worse")

  tab.click(cell_of("700 m, 45 s"))
  expect text_of(tab, ".dispatch .slider b") == "700 m|45 s"
  expect tab.attribute(cell_of("700 m, 45 s"), "aria-pressed") == "true"
  tab.click("Monsoon")
  expect tab.count(css(".cell")) == 0
}
