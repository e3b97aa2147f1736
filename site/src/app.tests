import test_tabs { BrowserTab, css, open_tab, wait }

with test_tabs

fn clock(tab: BrowserTab) -> Text { tab.texts(css(".clock b")).join("") }

test "the page opens playing, shortly before the rain, and can be paused" {
  tab = open_tab("/")
  expect clock(tab) == "17:08:00" and tab.is_visible("Rain on the way")
  tab.set_frame_rate(5)
  wait(5s)
  tab.click("Pause")
  stopped_at = clock(tab)
  expect "17:12:40" < stopped_at <= "17:13:00" and tab.texts(css(".clock small")) == ["Downpour"]
  wait(3s)
  expect clock(tab) == stopped_at
}

test "the hour stops at its end, and Replay starts it over" {
  tab = open_tab("/")
  tab.type("Time", "3500")
  tab.click("180×")
  wait(1s)
  expect clock(tab) == "18:00:00" and tab.is_visible("Rain has passed")
  tab.click("Replay")
  expect clock(tab) == "17:00:00" and tab.is_visible("Pause")
}
