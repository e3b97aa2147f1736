// The page works from the keyboard, and the focus stays in sight.
import test_tabs { BrowserTab, css, wait }
import ./testing/page {
  an_evening, cell_of, half_an_evening, open_at, open_evenings, progress_on, run_for, text_of,
}

with test_tabs

// The focused control is in the window, and the timeline, which stays at the top, isn't over it. Of
// something large, such as a map, a part will do.
fn is_focus_in_sight(tab: BrowserTab, window_height: Int) -> Bool {
  (focused, timeline) = (tab.bounding_box(css(":focus")), tab.bounding_box(css(".timeline")))
  is_below_timeline = tab.count(css(".desk :focus")) == 1
  top = max(focused.y, if is_below_timeline { timeline.y + timeline.height } else { 0.0 })
  min(focused.y + focused.height, F64(window_height)) - top >= min(focused.height, 50.0) - 1.0
}

test "the focus is in sight after following a passenger from the keyboard" {
  set_time_limit(120s)
  tab = open_at(0)
  tab.click("Every passenger")
  tab.press_in("Follow passenger 7", "enter")
  wait(200ms)
  expect is_focus_in_sight(tab, 800)
}

test "going back to the tabs doesn't leave them under the timeline" {
  set_time_limit(120s)
  tab = open_at(0)
  tab.resize(1280, 720)
  tab.click("Every passenger")
  tab.focus("Next page")
  while tab.count(css("[role=tab]:focus")) == 0 { tab.press("shift+tab") }
  expect is_focus_in_sight(tab, 720)
}

test "every control is in sight as the keyboard goes back up the page" {
  set_time_limit(300s)
  (across, down) = each((1280, 720), (360, 640))
  tab = open_at(0)
  tab.resize(across, down)
  tab.click("Every passenger")
  tab.focus("Next page")
  while not tab.is_focused("How it works") {
    tab.press("shift+tab")
    expect is_focus_in_sight(tab, down)
  }
}

fn tab_to(tab: BrowserTab, target: Str, window_height: Int) {
  while not tab.is_focused(target) {
    tab.press("tab")
    expect is_focus_in_sight(tab, window_height)
  }
}

test "a study can be run, stopped, saved and watched by keyboard, with the focus in sight" {
  set_time_limit(300s)
  (across, down) = each((1280, 720), (360, 640))
  tab = open_at(0)
  tab.resize(across, down)
  tab.press_in("When does waiting help?", "right")
  tab_to(tab, "Run", down)
  tab.press("enter")
  tab_to(tab, "Stop", down)
  wait(an_evening + half_an_evening)
  tab.press("space")
  expect tab.is_focused("Stop") and progress_on(tab).ends_with("day 1. Stopped.")
  tab_to(tab, "Download", down)
  tab.press("enter")
  expect tab.downloads().size == 1

  tab_to(tab, cell_of("700 m, 5 s"), down)
  tab.press("enter")
  tab_to(tab, "Watch day 1", down)
  tab.press("enter")
  wait(200ms)
  expect is_focus_in_sight(tab, down) and text_of(tab, ".dispatch .slider b") == "700 m|5 s"
  expect 0.0 < tab.bounding_box(css(".policies")).y < F64(down)
}

test "evenings can be added by keyboard, and Add keeps the focus while it's off" {
  set_time_limit(300s)
  (across, down) = each((1280, 720), (320, 640))
  tab = open_evenings()
  tab.resize(across, down)
  run_for(tab, 1)
  tab.press_in("Stop", "space")
  tab.press("shift+tab")
  tab.press("enter")
  wait(an_evening + half_an_evening)
  tab.press("space")
  expect progress_on(tab).ends_with("2 of 10 evenings finished: days 1 to 2. Running…")
  expect tab.is_focused("Add") and is_focus_in_sight(tab, down)
  expect not tab.overflows_horizontally(css("html"))
}
