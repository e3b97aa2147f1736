import test_tabs { BrowserTab, wait }
import ../page { NoWorker, an_evening, open_evenings, run_for, text_of }
import ../state/background { Background }

with test_tabs

fn status(tab: BrowserTab) -> Text { text_of(tab, ".progress") }

fn is_off(tab: BrowserTab, button: Str) -> Bool { tab.attribute(button, "aria-disabled") == "true" }

fn download_lines(tab: BrowserTab) -> List<Text> {
  tab.click("Download")
  (tab.downloads().last() else panic("nothing was saved")).text().lines().map(line => Text(line))
}

test "a study names its evenings as each finishes, and Stop keeps just those" {
  set_time_limit(120s)
  tab = open_evenings()
  expect status(tab).contains("on 10 evenings from day 1") and is_off(tab, "Stop")
  run_for(tab, 0)
  expect status(tab) == "Downpour, 160 riders. 0 of 10 evenings finished. Running…"
  tab.click("Download")
  expect is_off(tab, "Download") and tab.downloads().is_empty()

  wait(an_evening)
  expect status(tab) == "Downpour, 160 riders. 1 of 10 evenings finished: day 1. Running…"
  expect not is_off(tab, "Stop") and not is_off(tab, "Download")
  tab.click("Stop")
  wait(2s)
  expect status(tab) == "Downpour, 160 riders. 1 of 10 evenings finished: day 1. Stopped."
  lines = download_lines(tab)
  expect lines.size == 51 and lines[1] == "downpour,160,1,nearest,,0,859,382,1596,177"
  expect tab.downloads()[0].name == "downpour-160-riders-from-day-1.csv"
}

test "another weather or fleet stops and clears the study, until the next Run" {
  set_time_limit(120s)
  changes_fleet = each(false, true)
  tab = open_evenings()
  run_for(tab, 1)
  if changes_fleet { tab.type("Fleet", "5") } else { tab.click("Monsoon") }
  expect status(tab).starts_with("One evening can't") and is_off(tab, "Stop")

  // Going back doesn't bring it back.
  if changes_fleet { tab.type("Fleet", "4") } else { tab.click("Downpour") }
  wait(2s)
  expect status(tab).starts_with("One evening can't") and is_off(tab, "Download")
}

test "the day, the settings, the tab and the next study's length leave a study alone" {
  set_time_limit(120s)
  tab = open_evenings()
  run_for(tab, 1)
  tab.click("Another day")
  tab.type("Pickup radius", "0")
  tab.type("Pool requests for", "6")
  tab.click("Downpour")
  tab.click("20 evenings")
  tab.click("Every passenger")
  wait(an_evening)
  tab.click("Over many evenings")
  expect status(tab) == "Downpour, 160 riders. 2 of 10 evenings finished: days 1 to 2. Running…"
}

test "Run replaces a study that's under way, and none of the old one comes back" {
  set_time_limit(120s)
  tab = open_evenings()
  run_for(tab, 1)
  tab.type("Day", "365")
  tab.click("5 evenings")
  tab.click("Run")
  expect status(tab) == "Downpour, 160 riders. 0 of 5 evenings finished. Running…"
  wait(an_evening * 2 + 55ms)
  expect status(tab) == "Downpour, 160 riders. 2 of 5 evenings finished: days 365 and 1. Running…"
  expect download_lines(tab)[1..].map(line => Text(line.split(',').list()[2]))
    == List<Text>.filled(50, "365") + List<Text>.filled(50, "1")
}

test "with no worker the page runs the study, and can stop it" with Background = NoWorker {} {
  set_time_limit(120s)
  tab = open_evenings()
  run_for(tab, 1)
  tab.click("Stop")
  wait(2s)
  expect status(tab) == "Downpour, 160 riders. 1 of 10 evenings finished: day 1. Stopped."
  expect download_lines(tab)[2] == "downpour,160,1,pooled,400,0,853,447,174,34"
}
