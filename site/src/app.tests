import test_tabs { BrowserTab, css, open_tab, wait }
import ./testing/page {
  Screen, an_evening, cell_of, choose_baseline, choose_measure, clock_on, half_an_evening, open_at,
  open_evenings, path_of, progress_on, run_for, sliders_on, text_of, weather_on,
}

with test_tabs

test "the page opens playing, shortly before the rain, and can be paused" {
  tab = open_tab("/")
  expect clock_on(tab) == "17:08:00" and tab.is_visible("Rain on the way")
  tab.set_frame_rate(5)
  wait(5s)
  tab.click("Pause")
  stopped_at = clock_on(tab)
  expect "17:12:40" < stopped_at <= "17:13:00" and tab.texts(css(".clock small")) == ["Downpour"]
  wait(3s)
  expect clock_on(tab) == stopped_at
}

test "the hour stops at its end, and Replay starts it over" {
  tab = open_tab("/")
  tab.type("Time", "3500")
  tab.click("180×")
  wait(1s)
  expect clock_on(tab) == "18:00:00" and tab.is_visible("Rain has passed")
  tab.click("Replay")
  expect clock_on(tab) == "17:00:00" and tab.is_visible("Pause")
}

test "the strip under the clock rises and falls with the rain" {
  tab = open_at(0)
  for point in ["L600 40L", "L780 15L", "L2700 15L", "L3000 40L"] {
    expect path_of(tab, ".rainfall").contains(point)
  }
}

test "the address keeps the experiment through a reload" {
  tab = open_at(0)
  tab.click("Monsoon")
  tab.click("Another day")
  tab.type("Fleet", "1")
  tab.type("Pickup radius", "6")
  tab.type("Pool requests for", "3")
  verdict = text_of(tab, ".verdict")
  tab.reload()
  expect sliders_on(tab) == "No limit|20 s|100 riders" and tab.value("Day") == "2"
  expect weather_on(tab) == "Monsoon"
  expect text_of(tab, ".verdict") == verdict
}

test "the address follows a change of evening alone" {
  tab = open_at(0)
  tab.click("Shower")
  expect tab.address().ends_with("?weather=shower&riders=160&day=1&radius=2000&pool=10")
}

test "a damaged link gives the usual value for each part that makes no sense" {
  tab = open_tab("/?weather=snow&riders=99999999999999999999&day=-4&radius=700&pool=0")
  expect sliders_on(tab) == "700 m|10 s|160 riders" and tab.value("Day") == "1"
  expect weather_on(tab) == "Downpour"
}

test "the day after the last is the first" {
  tab = open_tab("/?day=365")
  tab.click("Another day")
  expect tab.value("Day") == "1"
}

test "How it works gives the model's figures, and closes again" {
  tab = open_at(0)
  tab.click("How it works")
  expect text_of(tab, "dialog").contains("18 people a minute ask for trips of 700 m to 2.4 km")
  expect text_of(tab, "dialog").contains("riders do 29 km/h")
  tab.press("escape")
  expect tab.count(css("dialog")) == 0
}

test "every part fits a phone" {
  set_time_limit(120s)
  tab = open_at(2100)
  tab.resize(360, 780)
  wait(1s)
  for study in [
    "When does waiting help?",
    "Over many evenings",
    "Inside a pool",
    "Every passenger",
  ] {
    tab.click(study)
    expect not tab.overflows_horizontally(css("html"))
  }
}

test "clicking and typing at random never breaks the page" {
  set_time_limit(300s)
  tab = open_tab("/?riders=80")
  tab.set_frame_rate(2)
  tab.run_random_steps(40)
}

// The focused control is in the window, and the timeline, which stays at the top, isn't over it. Of
// something large, such as a map, a part will do.
fn is_focus_in_sight(tab: BrowserTab, window_height: Int) -> Bool {
  (focused, timeline) = (tab.bounding_box(css(":focus")), tab.bounding_box(css(".timeline")))
  is_below_timeline = tab.count(css(".desk :focus")) == 1
  top = max(focused.y, if is_below_timeline { timeline.y + timeline.height } else { 0.0 })
  min(focused.y + focused.height, F64(window_height)) - top >= min(focused.height, 50.0) - 1.0
}

test "the focus is in sight after following a passenger from the keyboard" {
  set_time_limit(120s)
  tab = open_at(0)
  tab.click("Every passenger")
  tab.press_in("Follow passenger 7", "enter")
  wait(200ms)
  expect is_focus_in_sight(tab, 800)
}

test "going back to the tabs doesn't leave them under the timeline" {
  set_time_limit(120s)
  tab = open_at(0)
  tab.resize(1280, 720)
  tab.click("Every passenger")
  tab.focus("Next page")
  while tab.count(css("[role=tab]:focus")) == 0 { tab.press("shift+tab") }
  expect is_focus_in_sight(tab, 720)
}

test "every control is in sight as the keyboard goes back up the page" {
  set_time_limit(300s)
  (across, down) = each((1280, 720), (360, 640))
  tab = open_at(0)
  tab.resize(across, down)
  tab.click("Every passenger")
  tab.focus("Next page")
  while not tab.is_focused("How it works") {
    tab.press("shift+tab")
    expect is_focus_in_sight(tab, down)
  }
}

test "a study's widest figures fit their cells, from a small phone to a desk" {
  set_time_limit(300s)
  tab = open_evenings()
  run_for(tab, 5)
  tab.click("Stop")
  choose_measure(tab, "Empty driving")
  choose_baseline(tab, "Nearest rider")
  expect text_of(tab, ".cell small").starts_with("−1,605.6") and tab.count(css(".cell .mark")) == 49
  for across in [320, 360, 540, 710, 810, 1110, 1310, 1440] {
    tab.resize(across, 800)
    expect not tab.overflows_horizontally(css("html"))
    cells = tab.bounding_boxes(css(".cell"))
    for part in ["b", "small", ".mark"] {
      for i, box in tab.bounding_boxes(css(".cell {part}")) {
        expect cells[i].x <= box.x and box.x + box.width <= cells[i].x + cells[i].width
        expect cells[i].y <= box.y and box.y + box.height <= cells[i].y + cells[i].height
      }
    }
  }
}

fn tab_to(tab: BrowserTab, target: Str, window_height: Int) {
  while not tab.is_focused(target) {
    tab.press("tab")
    expect is_focus_in_sight(tab, window_height)
  }
}

test "a study can be run, stopped, saved and watched by keyboard, with the focus in sight" {
  set_time_limit(300s)
  (across, down) = each((1280, 720), (360, 640))
  tab = open_at(0)
  tab.resize(across, down)
  tab.press_in("When does waiting help?", "right")
  tab_to(tab, "Run", down)
  tab.press("enter")
  tab_to(tab, "Stop", down)
  wait(an_evening + half_an_evening)
  tab.press("space")
  expect tab.is_focused("Stop") and progress_on(tab).ends_with("day 1. Stopped.")
  tab_to(tab, "Download", down)
  tab.press("enter")
  expect tab.downloads().size == 1

  tab_to(tab, cell_of("700 m, 5 s"), down)
  tab.press("enter")
  tab_to(tab, "Watch day 1", down)
  tab.press("enter")
  wait(200ms)
  expect is_focus_in_sight(tab, down) and text_of(tab, ".dispatch .slider b") == "700 m|5 s"
  expect 0.0 < tab.bounding_box(css(".policies")).y < F64(down)
}

test "evenings can be added by keyboard, and Add keeps the focus while it's off" {
  set_time_limit(300s)
  (across, down) = each((1280, 720), (320, 640))
  tab = open_evenings()
  tab.resize(across, down)
  run_for(tab, 1)
  tab.press_in("Stop", "space")
  tab.press("shift+tab")
  tab.press("enter")
  wait(an_evening + half_an_evening)
  tab.press("space")
  expect progress_on(tab).ends_with("2 of 10 evenings finished: days 1 to 2. Running…")
  expect tab.is_focused("Add") and is_focus_in_sight(tab, down)
  expect not tab.overflows_horizontally(css("html"))
}

test "on a phone, a tap on Add takes the day that was just typed" {
  set_time_limit(300s)
  tab = open_at(0, screen: Screen { width: 360, height: 640, is_touch: true })
  tab.tap("Over many evenings")
  run_for(tab, 1)
  tab.tap("Stop")
  tab.type("Day", "101")
  tab.tap("Add")
  wait(an_evening + half_an_evening)
  expect progress_on(tab).ends_with("2 of 11 evenings finished: days 1 and 101. Running…")
  (run, add) = (tab.bounding_box("Run"), tab.bounding_box("Add"))
  expect add.y == run.y and run.x < add.x
}
