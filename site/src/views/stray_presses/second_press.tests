// A quick second press never acts on a control that the first press moved under it.
import random
import test_tabs { BoundingBox, BrowserTab, css, wait }
import ../../testing/hand {
  Spot, middle_of, press_on, right_end_of, scroll_down, scroll_until, scrolled,
}
import ../../testing/page {
  Screen, clock_on, experiment_on, half_desk, open_at, open_with_study, phone, sliders_on, tablet,
  text_of, weather_on,
}

with test_tabs

fn press_twice_at_foot(tab: BrowserTab, screen: Screen, target: Str, gap: Duration) {
  scroll_down(tab, 9000.0)
  spot = middle_of(tab, target)
  press_on(tab, screen, spot)
  wait(gap)
  press_on(tab, screen, spot)
}

test "two presses on Watch do what one does, and Fleet can be set a second later" {
  set_time_limit(300s)
  screen = each(half_desk, tablet)
  tab = open_with_study(screen, 5)
  for gap in [200ms, 450ms, 500ms] {
    tab.type("Day", "1")
    tab.press("enter")
    press_twice_at_foot(tab, screen, "Watch day 5", gap)
    expect experiment_on(tab)
      == "Day 5|Downpour|17:10:00|2.0 km|10 s|160 riders"
        + "|Downpour, 160 riders. 5 of 5 evenings finished: days 1 to 5."
    expect text_of(tab, ".verdict").ends_with("1,195 against 822.")
    expect scrolled(tab) == 0.0 and tab.count(css(".story")) == 0 and tab.is_focused("Play")
    wait(1s)
  }

  press_on(tab, screen, right_end_of(tab, "Fleet"))
  expect sliders_on(tab) == "2.0 km|10 s|240 riders"
}

test "two presses on a passenger's number do what one does" {
  set_time_limit(300s)
  screen = each(half_desk, tablet, phone)
  tab = open_at(600, screen: screen)
  tab.click("Every passenger")
  for (number, asks_at) in [(9, 37), (10, 43)] {
    wait(1s)
    press_twice_at_foot(tab, screen, "Follow passenger {number}", 200ms)
    expect text_of(tab, ".story b") == "Passenger #{number}|Passenger #{number}"
    expect sliders_on(tab) == "2.0 km|10 s|160 riders"
    expect tab.is_visible("Pause") and tab.attribute("10×", "aria-pressed") == "true"

    // It has played for a fifth of a second.
    expect "17:00:{asks_at}" < clock_on(tab) <= "17:00:{asks_at + 2}"
    tab.press_in("Pause", "enter")
  }
}

// Each of these moves away, goes or is covered when it's pressed, once the steps before it are
// taken.
const movers: List<(List<Text>, Text)> = [
  (["Over many evenings"], "Watch day 1"),
  (["Every passenger"], "Follow passenger 3"),
  (["Inside a pool", "Every passenger"], "Page 5"),
  (["Inside a pool", "Every passenger", "Page 134"], "Page 130"),
  ([], "How it works"),
  (["How it works"], "Close"),
]

fn is_at(tab: BrowserTab, target: Str, spot: Spot) -> Bool {
  tab.count(css("dialog")) == 0
    and tab.count(target) == 1
    and tab.bounding_box(target)
      .overlaps(BoundingBox { x: spot.x, y: spot.y, width: 1.0, height: 1.0 })
}

test "once a press has moved its button, more on that spot do nothing, in any window" {
  set_time_limit(600s)
  is_touch = each(false, true)
  tab = open_with_study(Screen { ..tablet, is_touch }, 1)
  tab.set_frame_rate(10)
  var rng = random.new(if is_touch { 1 } else { 2 }), moves = 0
  for narrowest in [320, 520, 720, 920, 1120] {
    screen = Screen { width: narrowest + rng.below(200), height: 600 + rng.below(800), is_touch }
    tab.resize(screen.width, screen.height)
    for (steps, target) in movers {
      for step in steps { tab.press_in(step, "enter") }
      if target != "Close" {
        scroll_until(tab, target, 200.0 + rng.float() * F64(screen.height - 260))
      }

      spot = middle_of(tab, target)
      press_on(tab, screen, spot)
      if not is_at(tab, target, spot) {
        moves += 1
        for _ in 0..2 {
          wait(Duration.from_ms(rng.below(501)))
          before = tab.screen()
          press_on(tab, screen, Spot {
            x: spot.x + rng.float() * 8.0,
            y: spot.y - rng.float() * 8.0,
          })

          expect tab.screen() == before
        }
      }

      tab.press("escape")
      if tab.is_visible("Pause") { tab.press_in("Pause", "enter") }
      wait(1s)
    }
  }

  expect moves >= 25
}

test "quick presses all count where the first has moved nothing" {
  set_time_limit(300s)
  screen = each(half_desk, phone)
  tab = open_at(600, screen: screen)
  wait(1s)
  scroll_until(tab, "Another day", 400.0)
  spot = middle_of(tab, "Another day")
  for _ in 0..3 { press_on(tab, screen, spot) }
  expect tab.value("Day") == "4"

  // These two spots are either side of the gap between two buttons.
  dry = tab.bounding_box("Dry")
  press_on(tab, screen, Spot { x: dry.x + dry.width - 8.0, y: dry.y + 10.0 })
  press_on(tab, screen, Spot { x: dry.x + dry.width + 14.0, y: dry.y + 10.0 })
  expect weather_on(tab) == "Shower"

  // Here it's a scroll that brings the second button to the spot.
  at_dry = middle_of(tab, "Dry")
  press_on(tab, screen, at_dry)
  scroll_until(tab, "Downpour", tab.bounding_box("Dry").y)
  press_on(tab, screen, at_dry)
  expect weather_on(tab) == "Downpour"
}
