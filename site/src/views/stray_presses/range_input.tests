// Scrolling the page never changes a setting, the evening, the clock or the study.
import random
import test_tabs { BrowserTab, css, wait }
import ../../testing/hand {
  Spot, middle_of, move_finger, press_on, put_finger, right_end_of, scroll_down, scroll_until,
  scrolled, swipe,
}
import ../../testing/page {
  clock_on, experiment_on, half_desk, open_at, open_with_study, phone, progress_on, sliders_on,
}

with test_tabs

// Where a slider's handle is, if it's this share of the way along.
fn handle_of(tab: BrowserTab, slider: Str, share: F64) -> Spot {
  box = tab.bounding_box(slider)
  Spot { x: box.x + 8.0 + (box.width - 16.0) * share, y: box.y + box.height / 2.0 }
}

test "a swipe up or down from a slider's track or handle only scrolls" {
  set_time_limit(600s)
  tab = open_with_study(phone, 5)
  for (slider, share, down) in [
    ("Fleet", 4.0 / 8.0, -200.0),
    ("Pickup radius", 4.0 / 6.0, -200.0),
    ("Pool requests for", 2.0 / 6.0, -200.0),
    ("Time", 1.0 / 6.0, 200.0),
  ] {
    for x in [300.0, handle_of(tab, slider, share).x] {
      // The last is a flick, whose moves are too long to be sure how far it scrolls.
      for (drift, legs, least) in [
        (0.0, 5, 150.0), (10.0, 5, 150.0), (-10.0, 5, 150.0), (10.0, 1, 0.0),
      ] {
        scroll_until(tab, "Fleet", 650.0)
        before = scrolled(tab)
        swipe(tab, Spot { x, y: middle_of(tab, slider).y }, drift, down, legs: legs)
        expect (scrolled(tab) - before).abs() > least
        expect experiment_on(tab)
          == "Day 1|Downpour|17:10:00|2.0 km|10 s|160 riders"
            + "|Downpour, 160 riders. 5 of 5 evenings finished: days 1 to 5."
      }
    }
  }
}

test "a tap or a sideways drag sets a slider" {
  set_time_limit(300s)
  tab = open_with_study(phone, 5)
  scroll_until(tab, "Fleet", 650.0)
  press_on(tab, phone, right_end_of(tab, "Pickup radius"))
  expect sliders_on(tab) == "No limit|10 s|160 riders"
  expect progress_on(tab).ends_with("5 of 5 evenings finished: days 1 to 5.")

  put_finger(tab, handle_of(tab, "Time", 1.0 / 6.0))
  move_finger(tab, middle_of(tab, "Time"))
  expect "17:29:45" < clock_on(tab) < "17:30:15"
  move_finger(tab, right_end_of(tab, "Time"))
  tab.finger_up()
  expect clock_on(tab) == "18:00:00"

  put_finger(tab, middle_of(tab, "Fleet"))
  move_finger(tab, right_end_of(tab, "Fleet"))
  tab.finger_up()
  expect sliders_on(tab) == "No limit|10 s|240 riders"
  expect progress_on(tab).starts_with("One evening can't choose a setting.")
}

test "after a swipe, a tap, a drag, the mouse and the keyboard each still set every slider" {
  set_time_limit(300s)
  tab = open_at(600, screen: phone)
  for slider in ["Time", "Pickup radius", "Pool requests for", "Fleet"] {
    for way in ["tap", "drag", "mouse", "keyboard"] {
      tab.type(slider, "0")
      scroll_until(tab, "Fleet", 650.0)
      swipe(tab, handle_of(tab, slider, 0.0), 0.0, 40.0)
      (start, end) = (handle_of(tab, slider, 0.0), right_end_of(tab, slider))
      match way {
        "tap" => press_on(tab, phone, end)
        "drag" => swipe(tab, start, end.x - start.x, 10.0)
        "mouse" => press_on(tab, half_desk, end)
        else => tab.press_in(slider, "end")
      }

      expect tab.value(slider) == tab.attribute(slider, "max")
    }
  }

  expect clock_on(tab) == "18:00:00" and sliders_on(tab) == "No limit|60 s|240 riders"
}

// One cell of a grid stands for the rest, and one row of a table.
const controls =
  ":is(button, input, label, [tabindex], .map):not(.cell ~ .cell, tr + tr *, [role=tabpanel])"

test "no swipe up or down changes anything, whichever control it starts on" {
  set_time_limit(600s)
  tab = open_with_study(phone, 1)
  var rng = random.new(1)
  for (shown, part) in [
    ("Over many evenings", ":is(.timeline, .policies, .controls, .closer-look)"),
    ("When does waiting help?", "[role=tabpanel]"),
    ("Inside a pool", "[role=tabpanel]"),
    ("Every passenger", "[role=tabpanel]"),
  ] {
    tab.press_in(shown, "enter")
    wait(1s)
    (before, target) = (tab.screen(), css("{part} {controls}"))
    for i in 0..tab.bounding_boxes(target).size {
      scroll_down(tab, tab.bounding_boxes(target)[i].y - 400.0)
      box = tab.bounding_boxes(target)[i]
      from = Spot { x: box.x + box.width * rng.float(), y: box.y + box.height * rng.float() }
      length = 40.0 + 80.0 * rng.float()

      // It slants by up to 40 degrees, and keeps clear of the screen's edges.
      slant = 0.8 * rng.float() * if from.x < 195.0 { 1.0 } else { -1.0 }
      is_down = from.y < 200.0 + 400.0 * rng.float()
      swipe(tab, from, length * slant, if is_down { length } else { -length })
      expect tab.screen() == before
    }
  }
}
