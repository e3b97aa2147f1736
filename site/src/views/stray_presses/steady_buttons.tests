// The buttons that are pressed in quick succession stay put on the screen.
import random
import test_tabs { BrowserTab, css, wait }
import ../../testing/hand { middle_of, press_on, scroll_down, scroll_until }
import ../../testing/page {
  Screen, an_evening, clock_on, half_an_evening, half_desk, open_at, open_with_study, phone,
  progress_on, sliders_on, tablet, text_of,
}

with test_tabs

test "Stop is where it was after Run has emptied a study" {
  set_time_limit(300s)
  (screen, y) = each((phone, 300.0), (half_desk, 145.0))
  tab = open_with_study(screen, 5)
  scroll_until(tab, "Run", y)
  (run, stop) = (middle_of(tab, "Run"), middle_of(tab, "Stop"))
  press_on(tab, screen, run)
  wait(50ms)
  expect middle_of(tab, "Run") == run and middle_of(tab, "Stop") == stop
  press_on(tab, screen, stop)
  expect progress_on(tab).ends_with("0 of 5 evenings finished. Stopped.")
  expect middle_of(tab, "Stop") == stop
  expect text_of(tab, "[role=tab][aria-selected=true]") == "Over many evenings"
  expect sliders_on(tab) == "2.0 km|10 s|160 riders"

  // The room that held them up goes once it's out of sight.
  kept = tab.bounding_box(css(".closer-look")).height
  scroll_down(tab, -9000.0)
  expect tab.bounding_box(css(".closer-look")).height < kept
}

test "taps on one spot step through the pools, at the foot of a tablet's page" {
  set_time_limit(300s)
  tab = open_at(600, screen: tablet)
  tab.click("Inside a pool")

  // The keyboard can't miss, so it says where the wins are.
  tab.type("Time", "1300")
  var wins = List<Text>()
  for _ in 0..8 {
    tab.press_in("Find one where solving wins", "enter")
    wins.push(clock_on(tab))
  }

  tab.type("Time", "1300")
  wait(100ms)
  scroll_down(tab, -9000.0)
  scroll_down(tab, 9000.0)
  steps: List<(Text, List<Text>)> = [
    ("Next pool", ["17:21:50", "17:22:00", "17:22:10"]),
    ("Previous pool", ["17:22:00", "17:21:50", "17:21:40"]),
    ("Find one where solving wins", wins),
  ]
  for (button, times) in steps {
    spot = middle_of(tab, button)
    for time in times {
      press_on(tab, tablet, spot)
      wait(200ms)
      expect clock_on(tab) == time
      expect (middle_of(tab, button).y - spot.y).abs() < 1.0
    }
  }
}

// The page scrolls by whole pixels, so a button may be off by a part of one.
fn expect_to_stay(tab: BrowserTab, screen: Screen, button: Str, time: Duration) {
  spot = middle_of(tab, button)
  press_on(tab, screen, spot)
  for pause in [0ms, time] {
    wait(pause)
    now = middle_of(tab, button)
    expect now.x == spot.x and (now.y - spot.y).abs() < 1.0
  }
}

// At some of these widths, words above the buttons take a line more or less as the clock moves.
const screens = [
  Screen { width: 320, height: 640, is_touch: true },
  phone,
  tablet,
  half_desk,
  Screen { width: 1110, height: 1200, is_touch: false },
  Screen { width: 1440, height: 900, is_touch: false },
]

test "a pool's buttons stay put from any moment, wherever they are in any window" {
  set_time_limit(600s)
  tab = open_at(600, screen: tablet)
  tab.click("Inside a pool")
  var rng = random.new(1)
  for screen in screens {
    tab.resize(screen.width, screen.height)
    for button in ["Previous pool", "Next pool", "Find one where solving wins"] {
      // The first is as the rain starts, and from the last Find goes back to a dry street.
      for second in [600, rng.below(3600), 3590] {
        tab.type("Time", "{second}")
        wait(50ms)
        scroll_until(tab, button, 180.0 + rng.float() * F64(screen.height - 240))
        expect_to_stay(tab, screen, button, 50ms)
      }
    }
  }
}

test "a study's buttons stay put as it's emptied and fills again, in any window" {
  set_time_limit(600s)
  tab = open_with_study(tablet, 1)
  var rng = random.new(1)
  for screen in screens {
    tab.resize(screen.width, screen.height)
    scroll_until(tab, "Run", 180.0 + rng.float() * 100.0)
    for (button, time) in [
      ("Run", 20ms),
      ("Stop", 20ms),
      ("Add", an_evening + half_an_evening),
      ("Stop", 20ms),
      ("Download", 20ms),
    ] {
      expect_to_stay(tab, screen, button, time)
    }
  }
}
