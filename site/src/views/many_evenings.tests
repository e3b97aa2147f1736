import test_tabs { BrowserTab, css, wait }
import ../state/background { Background }
import ../testing/page {
  FakeBackground, Screen, add_for, an_evening, cell_of, choose_baseline, choose_measure,
  chosen_cell_on, half_an_evening, open_at, open_evenings, progress_on, run_for, text_of,
}
import ../testing/samples { downpours }

with test_tabs

fn is_off(tab: BrowserTab, button: Str) -> Bool { tab.attribute(button, "aria-disabled") == "true" }

fn download_lines(tab: BrowserTab) -> List<Text> {
  tab.click("Download")
  (tab.downloads().last() else panic("nothing was saved")).text().lines().map(line => Text(line))
}

test "a study names its evenings as each finishes, and Stop keeps just those" {
  set_time_limit(120s)
  tab = open_evenings()
  expect progress_on(tab).contains("on 10 evenings from day 1") and is_off(tab, "Stop")
  run_for(tab, 0)
  expect progress_on(tab) == "Downpour, 160 riders. 0 of 10 evenings finished. Running…"
  tab.click("Download")
  expect is_off(tab, "Download") and tab.downloads().is_empty()

  wait(an_evening)
  expect progress_on(tab) == "Downpour, 160 riders. 1 of 10 evenings finished: day 1. Running…"
  expect not is_off(tab, "Stop") and not is_off(tab, "Download")
  tab.click("Stop")
  wait(2s)
  expect progress_on(tab) == "Downpour, 160 riders. 1 of 10 evenings finished: day 1. Stopped."
  lines = download_lines(tab)
  expect lines.size == 51 and lines[1] == "downpour,160,1,nearest,,0,859,382,1596,177"
  expect tab.downloads()[0].name == "downpour-160-riders-from-day-1.csv"
}

test "another weather or fleet stops and clears the study, until the next Run" {
  set_time_limit(120s)
  changes_fleet = each(false, true)
  tab = open_evenings()
  run_for(tab, 1)
  if changes_fleet { tab.type("Fleet", "5") } else { tab.click("Monsoon") }
  expect progress_on(tab).starts_with("One evening can't") and is_off(tab, "Stop")

  // Going back doesn't bring it back.
  if changes_fleet { tab.type("Fleet", "4") } else { tab.click("Downpour") }
  wait(2s)
  expect progress_on(tab).starts_with("One evening can't") and is_off(tab, "Download")
}

test "the day, the settings, the tab and the next study's length leave a study alone" {
  set_time_limit(120s)
  tab = open_evenings()
  run_for(tab, 1)
  tab.click("Another day")
  tab.type("Pickup radius", "0")
  tab.type("Pool requests for", "6")
  tab.click("Downpour")
  tab.click("20 evenings")
  tab.click("Every passenger")
  wait(an_evening)
  tab.click("Over many evenings")
  expect progress_on(tab)
    == "Downpour, 160 riders. 2 of 10 evenings finished: days 1 to 2. Running…"
}

test "Run replaces a study that's under way, and none of the old one comes back" {
  set_time_limit(120s)
  tab = open_evenings()
  run_for(tab, 1)
  tab.type("Day", "365")
  tab.click("5 evenings")
  tab.click("Run")
  expect progress_on(tab) == "Downpour, 160 riders. 0 of 5 evenings finished. Running…"
  wait(an_evening * 2 + half_an_evening)
  expect progress_on(tab)
    == "Downpour, 160 riders. 2 of 5 evenings finished: days 365 and 1. Running…"
  expect download_lines(tab)[1..].map(line => Text(line.split(',').list()[2]))
    == List<Text>.filled(50, "365") + List<Text>.filled(50, "1")
}

test "with no worker the page runs the study, and can stop it"
    with Background = FakeBackground { has_worker: false } {
  set_time_limit(120s)
  tab = open_evenings()
  run_for(tab, 1)
  tab.click("Stop")
  wait(2s)
  expect progress_on(tab) == "Downpour, 160 riders. 1 of 10 evenings finished: day 1. Stopped."
  expect download_lines(tab)[2] == "downpour,160,1,pooled,400,0,853,447,174,34"

  // The study asked just once, and the heat map for each of its rows.
  expect Background.allows_worker.calls.size == 1 + 7
}

test "if the worker is lost in the third evening, the page finishes the study"
    with Background = FakeBackground { has_worker: true } {
  set_time_limit(300s)
  tab = open_evenings()
  tab.click("5 evenings")
  run_for(tab, 2)
  Background.has_worker = false
  wait(an_evening * 3)
  expect progress_on(tab) == "Downpour, 160 riders. 5 of 5 evenings finished: days 1 to 5."
  expect chosen_cell_on(tab) == "1,183.6|+6.0"
  tab.click("Download")
  expect tab.downloads()[0].text() == study_file.text(downpours(5))

  // The study asked at each of its steps, in case the worker had come back.
  expect Background.allows_worker.calls.size == 50 + 7
}

test "the next five evenings, added, give the file of one run of ten" {
  set_time_limit(300s)
  tab = open_evenings()
  tab.click("5 evenings")
  run_for(tab, 5)
  add_for(tab, 6, 5)
  expect progress_on(tab) == "Downpour, 160 riders. 10 of 10 evenings finished: days 1 to 10."
  expect tab.name_of(cell_of("2.0 km, 10 s")) == "2.0 km, 10 s: 1,174.6, +2.0"
  tab.click("Download")
  expect tab.downloads()[0].text() == study_file.text(downpours(10))
}

test "other days are taken into the grid, its marks, the recommendation and the file" {
  set_time_limit(300s)
  tab = open_evenings()
  run_for(tab, 10)
  tab.type("Longest passenger's wait, in seconds", "102")
  expect text_of(tab, ".best button") == "1.0 km, no wait"
  expect tab.name_of(cell_of("3.0 km, 20 s")).ends_with("steadily better")
  grid = text_of(tab, ".cell")
  tab.click("5 evenings")
  add_for(tab, 101, 0)
  expect progress_on(tab)
    == "Downpour, 160 riders. 10 of 15 evenings finished: days 1 to 10. Running…"
  expect text_of(tab, ".cell") == grid

  wait(an_evening * 5)
  expect progress_on(tab)
    == "Downpour, 160 riders. 15 of 15 evenings finished: days 1 to 10 and 101 to 105."
  expect tab.name_of(cell_of("2.0 km, 10 s")) == "2.0 km, 10 s: 1,180.4, +1.3"
  tab.click(cell_of("no radius, 10 s"))
  expect text_of(tab, ".standing").contains("better on 14 evenings")
  expect tab.name_of(cell_of("no radius, 10 s")).ends_with("steadily better")
  tab.click(cell_of("3.0 km, 20 s"))
  expect text_of(tab, ".standing").contains("better on 13 evenings")
  expect not tab.name_of(cell_of("3.0 km, 20 s")).contains("steadily")
  expect text_of(tab, ".recommendation button") == "1.5 km, no wait"
  expect tab.texts(css(".best td:nth-child(2)")) is ["1,196.7", _, _, "101.9 s"]
  lines = download_lines(tab)
  expect lines.size == 751 and lines[750] == "downpour,160,105,pooled,,60,1091,255,767,129"
}

test "days added round the year's end keep the study's order" {
  set_time_limit(300s)
  tab = open_evenings()
  tab.click("Monsoon")
  tab.type("Fleet", "7")
  tab.type("Day", "8")
  tab.click("5 evenings")
  run_for(tab, 5)
  expect text_of(tab, ".best button") == "1.0 km, no wait"
  add_for(tab, 363, 5)
  expect progress_on(tab)
    == "Monsoon, 220 riders. 10 of 10 evenings finished: days 8 to 12, 363 to 365 and 1 to 2."
  days = [8, 9, 10, 11, 12, 363, 364, 365, 1, 2]
  expect tab.texts(css(".day-by-day tbody tr > :first-child")) == days.map(day => "Day {day}")
  expect download_lines(tab)[1..].map(line => Text(line.split(',').list()[2]))
    == days.flat_map(day => List<Text>.filled(50, "{day}"))
  expect tab.downloads()[0].name == "monsoon-220-riders-from-day-8.csv"
  expect text_of(tab, ".best button") == "1.0 km, 5 s"
  expect tab.texts(css(".best td:nth-child(2)")) is ["1,437.0", "155.4", _, _]
}

test "Add after Stop forgets the unfinished evenings" {
  set_time_limit(300s)
  tab = open_evenings()
  run_for(tab, 1)
  tab.click("Stop")
  tab.click("5 evenings")
  add_for(tab, 101, 5)
  expect progress_on(tab)
    == "Downpour, 160 riders. 6 of 6 evenings finished: days 1 and 101 to 105."
  expect tab.name_of(cell_of("2.0 km, 10 s")) == "2.0 km, 10 s: 1,188.0, +1.5"
  expect text_of(tab, ".best button") == "1.5 km, no wait"
}

test "the file is named for its first evening, and not for one that never finished" {
  set_time_limit(120s)
  tab = open_evenings()
  run_for(tab, 0)
  tab.click("Stop")
  add_for(tab, 101, 1)
  expect progress_on(tab) == "Downpour, 160 riders. 1 of 10 evenings finished: day 101. Running…"
  tab.click("Download")
  expect tab.downloads()[0].name == "downpour-160-riders-from-day-101.csv"
}

test "stopping an Add keeps the earlier evenings, and the added ones that finished" {
  set_time_limit(300s)
  tab = open_evenings()
  tab.click("5 evenings")
  run_for(tab, 5)
  add_for(tab, 101, 1)
  tab.click("Stop")
  wait(2s)
  expect progress_on(tab)
    == "Downpour, 160 riders. 6 of 10 evenings finished: days 1 to 5 and 101. Stopped."
  expect download_lines(tab).size == 301
}

test "Add is off before a Run, while evenings are running, and once the study is cleared" {
  set_time_limit(120s)
  tab = open_evenings()
  add_for(tab, 1, 1)
  expect is_off(tab, "Add") and progress_on(tab).starts_with("One evening can't")
  run_for(tab, 0)
  add_for(tab, 101, 1)
  expect is_off(tab, "Add")
  expect progress_on(tab)
    == "Downpour, 160 riders. 2 of 10 evenings finished: days 1 to 2. Running…"

  tab.click("Stop")
  expect not is_off(tab, "Add")
  add_for(tab, 101, 0)
  add_for(tab, 201, 0)
  expect is_off(tab, "Add")
  expect progress_on(tab)
    == "Downpour, 160 riders. 3 of 12 evenings finished: days 1 to 2 and 101. Running…"

  tab.click("Monsoon")
  add_for(tab, 1, 2)
  expect is_off(tab, "Add") and progress_on(tab).starts_with("One evening can't")
}

test "Add leaves the choices and the console alone, and Run replaces all that it added" {
  set_time_limit(120s)
  tab = open_evenings()
  run_for(tab, 1)
  tab.click("Stop")
  choose_measure(tab, "Cancellations")
  choose_baseline(tab, "Nearest rider")
  tab.click(cell_of("700 m, 45 s"))
  tab.type("Longest passenger's wait, in seconds", "90")
  add_for(tab, 101, 1)
  expect text_of(tab, ".study-grid .segmented [aria-pressed=true]") == "Cancellations|Nearest rider"
  expect tab.value("Longest passenger's wait, in seconds") == "90"
  expect tab.address().ends_with("day=101&radius=700&pool=45") and tab.value("Time") == "3600"

  run_for(tab, 1)
  expect progress_on(tab) == "Downpour, 160 riders. 1 of 10 evenings finished: day 101. Running…"
}

test "Add counts no day twice, and says which it left out" {
  set_time_limit(300s)
  tab = open_evenings()
  tab.click("5 evenings")
  run_for(tab, 5)
  grid = text_of(tab, ".cell")
  add_for(tab, 1, 5)
  expect progress_on(tab) == "Downpour, 160 riders. 5 of 5 evenings finished: days 1 to 5."
  expect text_of(tab, ".left-out")
    == "Add left out days 1 to 5, which the study already had. Each day counts once."
  expect text_of(tab, ".cell") == grid and not is_off(tab, "Add")

  add_for(tab, 3, 5)
  expect progress_on(tab) == "Downpour, 160 riders. 7 of 7 evenings finished: days 1 to 7."
  expect text_of(tab, ".left-out").starts_with("Add left out days 3 to 5,")
  expect download_lines(tab).size == 351
  run_for(tab, 0)
  expect text_of(tab, ".left-out") == ""
}

test "on a phone, a tap on Add takes the day that was just typed" {
  set_time_limit(300s)
  tab = open_at(0, screen: Screen { width: 360, height: 640, is_touch: true })
  tab.tap("Over many evenings")
  run_for(tab, 1)
  tab.tap("Stop")
  tab.type("Day", "101")
  tab.tap("Add")
  wait(an_evening + half_an_evening)
  expect progress_on(tab).ends_with("2 of 11 evenings finished: days 1 and 101. Running…")
  (run, add) = (tab.bounding_box("Run"), tab.bounding_box("Add"))
  expect add.y == run.y and run.x < add.x
}
