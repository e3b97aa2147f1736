import test_tabs { BrowserTab, css, wait }
import ../testing/hand { scroll_down, scrolled }
import ../testing/page {
  add_for, an_evening, cell_of, choose_baseline, choose_measure, clock_on, half_desk, open_evenings,
  open_with_study, progress_on, run_for, text_of,
}

with test_tabs

fn days(tab: BrowserTab) -> Text { text_of(tab, ".day-by-day tbody tr > :first-child") }

test "a picked setting's evenings are listed, and Watch puts one on the maps" {
  set_time_limit(300s)
  tab = open_evenings()
  run_for(tab, 10)
  expect text_of(tab, ".standing")
    == "On completed trips, against the same radius with no wait, it was better on 8 evenings,"
      + " worse on 2 and tied on 0."
  expect text_of(tab, ".day-by-day tbody tr:first-child > *").ends_with("|123 s vs 177 s|Watch")

  tab.click(cell_of("no radius, 30 s"))
  choose_measure(tab, "Cancellations")
  expect text_of(tab, ".day-by-day h3") == "Day by day: no radius, 30 s"
  expect text_of(tab, ".standing").ends_with("better on 9 evenings, worse on 0 and tied on 1.")
  choose_baseline(tab, "Nearest rider")
  expect text_of(tab, ".standing")
    .starts_with("On cancellations, against nearest rider, it was better on 10 evenings")
  expect text_of(tab, ".day-by-day tbody tr:nth-child(7) > *")
    == "Day 7|1,138 vs 823|167 vs 448|916 km vs 1,644 km|129 s vs 194 s|Watch"

  tab.type("Time", "2100")
  tab.click("Watch day 7")
  expect tab.value("Day") == "7" and tab.address().contains("&day=7&")
  expect clock_on(tab) == "17:35:00" and tab.is_focused("Play")
  tab.type("Time", "3600")
  expect text_of(tab, ".completed dt + dd") == "823|1,138"
  expect text_of(tab, ".cancellations dt + dd") == "448|167"
  expect text_of(tab, ".empty-driving dt + dd") == "1,644 km|916 km"
  expect progress_on(tab).ends_with("days 1 to 10.")
  expect tab.count(css(".day-by-day tbody tr")) == 10
}

test "the rows are the finished evenings in the study's order, and follow the sliders" {
  set_time_limit(300s)
  tab = open_evenings()
  tab.type("Day", "365")
  run_for(tab, 1)
  expect days(tab) == "Day 365"

  // Watching a day doesn't disturb a study that's still running.
  tab.click("Another day")
  tab.click("Watch day 365")
  wait(an_evening)
  expect days(tab) == "Day 365|Day 1"

  tab.type("Pickup radius", "0")
  tab.type("Pool requests for", "0")
  expect text_of(tab, ".day-by-day tbody tr:nth-child(2) b") == "853|447|174 km|34 s"
  expect text_of(tab, ".standing").ends_with("better on 0 evenings, worse on 0 and tied on 2.")
}

test "forty evenings are all listed, in the study's order or sorted" {
  set_time_limit(600s)
  tab = open_evenings()
  tab.click("20 evenings")
  run_for(tab, 20)
  add_for(tab, 21, 20)
  expect tab.name_of(cell_of("2.0 km, 10 s")) == "2.0 km, 10 s: 1,188.2, −1.0"
  expect text_of(tab, ".standing").ends_with("better on 22 evenings, worse on 16 and tied on 2.")
  expect days(tab) == List.filled_by(40, i => "Day {i + 1}").join("|")
  expect text_of(tab, ".day-by-day tbody tr:nth-child(40) > *")
    == "Day 40|1,170 vs 855|155 vs 464|888 km vs 1,579 km|124 s vs 182 s|Watch"

  tab.click(cell_of("no radius, 5 s"))
  expect text_of(tab, ".standing").contains("better on 35 evenings")
  expect not tab.name_of(cell_of("no radius, 5 s")).contains("steadily")

  for _ in 0..2 { tab.click(css(".day-by-day th button", text: "Evening")) }
  expect days(tab) == List.filled_by(40, i => "Day {40 - i}").join("|")
}

test "Watch goes up to the maps, keeps the clock, and keeps a passenger only on their own day" {
  set_time_limit(300s)
  tab = open_with_study(half_desk, 5)
  tab.click("Every passenger")
  tab.click("Follow passenger 7")
  expect scrolled(tab) == 0.0 and tab.is_focused("Pause")
  tab.press("enter")
  tab.type("Time", "1200")
  tab.press_in("Over many evenings", "enter")
  for (day, followed) in [(1, "Passenger #7|Passenger #7"), (2, "")] {
    scroll_down(tab, 9000.0)
    tab.press_in("Watch day {day}", "enter")
    wait(200ms)
    expect text_of(tab, ".story b") == followed
    expect scrolled(tab) == 0.0 and tab.is_focused("Play")
    expect clock_on(tab) == "17:20:00" and tab.attribute("10×", "aria-pressed") == "true"
  }
}
