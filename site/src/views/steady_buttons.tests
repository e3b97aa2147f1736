// The buttons that are pressed in quick succession stay put on the screen.
import test_tabs { wait }
import ../hand {
  half_desk, middle_of, open_on, open_with_study, phone, press_on, scroll_down, scroll_until,
  tablet,
}
import ../page { text_of }

with test_tabs

test "Stop is where it was after Run has emptied a study" {
  set_time_limit(300s)
  (screen, y) = each((phone, 300.0), (half_desk, 145.0))
  tab = open_with_study(screen, 5)
  scroll_until(tab, "Run", y)
  (run, stop) = (middle_of(tab, "Run"), middle_of(tab, "Stop"))
  press_on(tab, screen, run)
  wait(50ms)
  expect middle_of(tab, "Run") == run and middle_of(tab, "Stop") == stop
  press_on(tab, screen, stop)
  expect text_of(tab, ".progress").ends_with("0 of 5 evenings finished. Stopped.")
  expect middle_of(tab, "Stop") == stop
  expect text_of(tab, "[role=tab][aria-selected=true]") == "Over many evenings"
  expect text_of(tab, ".slider b") == "2.0 km|10 s|160 riders"
}

test "taps on one spot step through the pools, at the foot of a tablet's page" {
  set_time_limit(300s)
  tab = open_on(tablet)
  tab.click("Inside a pool")

  // The keyboard can't miss, so it says where the wins are.
  tab.type("Time", "1300")
  var wins = List<Text>()
  for _ in 0..8 {
    tab.press_in("Find one where solving wins", "enter")
    wins.push(text_of(tab, ".clock b"))
  }

  tab.type("Time", "1300")
  wait(100ms)
  scroll_down(tab, -9000.0)
  scroll_down(tab, 9000.0)
  steps: List<(Text, List<Text>)> = [
    ("Next pool", ["17:21:50", "17:22:00", "17:22:10"]),
    ("Previous pool", ["17:22:00", "17:21:50", "17:21:40"]),
    ("Find one where solving wins", wins),
  ]
  for (button, times) in steps {
    spot = middle_of(tab, button)
    for time in times {
      press_on(tab, tablet, spot)
      wait(200ms)
      expect text_of(tab, ".clock b") == time
      expect (middle_of(tab, button).y - spot.y).abs() < 1.0
    }
  }
}
