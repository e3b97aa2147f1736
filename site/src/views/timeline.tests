import test_tabs { css, open_tab, wait }
import ../testing/page { clock_on, open_at, path_of }

with test_tabs

test "the page opens playing, shortly before the rain, and can be paused" {
  tab = open_tab("/")
  expect clock_on(tab) == "17:08:00" and tab.is_visible("Rain on the way")
  tab.set_frame_rate(5)
  wait(5s)
  tab.click("Pause")
  stopped_at = clock_on(tab)
  expect "17:12:40" < stopped_at <= "17:13:00" and tab.texts(css(".clock small")) == ["Downpour"]
  wait(3s)
  expect clock_on(tab) == stopped_at
}

test "the hour stops at its end, and Replay starts it over" {
  tab = open_tab("/")
  tab.type("Time", "3500")
  tab.click("180×")
  wait(1s)
  expect clock_on(tab) == "18:00:00" and tab.is_visible("Rain has passed")
  tab.click("Replay")
  expect clock_on(tab) == "17:00:00" and tab.is_visible("Pause")
}

test "the strip under the clock rises and falls with the rain" {
  tab = open_at(0)
  for point in ["L600 40L", "L780 15L", "L2700 15L", "L3000 40L"] {
    expect path_of(tab, ".rainfall").contains(point)
  }
}
