import test_tabs { BoundingBox, BrowserTab, css, wait }
import ../testing/page { open_at, path_of, text_of }
import ../testing/samples { pooled, run_of, small_run, usual }
import ../world/city { City }

test "the story tells each stage of each passenger's evening" {
  run = small_run(City())
  expect [5, 40, 100, 177].map(now => story(run, 0, now)) == [
    "will ask for a ride at 17:00:10.",
    "has waited 0:30 for rider 2, sent from 362 m away.",
    "is on the way, after waiting 0:46 for rider 2, sent from 362 m away.",
    "arrived at 17:02:57, after waiting 0:46 for rider 2, sent from 362 m away.",
  ]
  expect story(run, 1, 90) == "canceled after waiting 1:00 for rider 1, sent from 2.7 km away."
  expect story(run, 2, 42) == "has waited 0:12 for a match."
  expect story(run, 2, 90) == "gave up after 0:30 with no rider."
}

// Clicks where the evening's first passenger is waiting for their pool to close.
fn click_first_passenger(tab: BrowserTab) {
  first = run_of(usual, pooled(2000, 10)).evening.requests[0]
  tab.type("Time", "{first.at}")
  click_map(tab, ".pooled", first.origin)
}

fn click_map(tab: BrowserTab, side: Str, corner: Int) {
  (at, box) = (streets.position(corner), tab.bounding_box(css("{side} .layers")))
  tab.point_at(css("{side} .layers"), at.x / width * box.width, at.y / height * box.height)
  tab.pointer_down()
  tab.pointer_up()
}

test "a click on one map follows that passenger on both, until the requests change" with test_tabs {
  set_time_limit(120s)
  tab = open_at(0)
  tab.resize(1440, 900)
  click_first_passenger(tab)
  expect text_of(tab, ".story b") == "Passenger #1|Passenger #1"
  expect text_of(tab, ".pooled .story p") == "Passenger #1 has waited 0:00 for a match."
  expect text_of(tab, ".nearest .story p").starts_with("Passenger #1 has waited 0:00 for rider ")

  tab.type("Pickup radius", "2")
  tab.type("Fleet", "2")
  expect tab.count(css(".spotlight")) == 2
  tab.click("Another day")
  expect tab.count(css(".spotlight")) == 0 and tab.count(css(".story")) == 0
}

test "a click picks from the map that was clicked" with test_tabs {
  set_time_limit(120s)
  (nearest, ours) = (run_of(usual, :nearest_rider), run_of(usual, pooled(2000, 10)))

  // Pooling has already taken this passenger home, while their nearest rider is still on the way.
  // They're in the west, since the zoom buttons cover the map's southeast corner.
  slow = nearest.ledger.matches.first_where(made => {
    streets.position(ours.evening.requests[made.request].origin).x < width / 2.0
      and ours.ledger.match_for(made.request) is some(quick)
      and quick.ends_at()
        < min(made.approach.arrives, ours.evening.requests[made.request].pickup_by)
  }) else panic("nobody")

  asked = nearest.evening.requests[slow.request]
  tab = open_at(min(slow.approach.arrives, asked.pickup_by) - 1)
  tab.resize(1440, 900)
  click_map(tab, ".nearest", asked.origin)
  expect text_of(tab, ".pooled .story p").starts_with("Passenger #{slow.request + 1} arrived at ")
}

test "the spotlight rings the passenger and flags their destination, until the weather changes"
    with test_tabs {
  tab = open_at(0)
  tab.click("Every passenger")
  tab.click("Follow passenger 7")
  asked = run_of(usual, :nearest_rider).evening.requests[6]
  (origin, destination) = (streets.position(asked.origin), streets.position(asked.destination))
  expect number_in(tab, ".nearest .origin", "cx").to_fixed(1) == origin.x.to_fixed(1)
  expect number_in(tab, ".nearest .origin", "cy").to_fixed(1) == origin.y.to_fixed(1)
  expect path_of(tab, ".nearest .flag").starts_with("M{destination.x.floor().to_fixed(0)}.")
  expect path_of(tab, ".nearest .route").ends_with(shapes.line([origin]).replace("M", "L"))
  tab.click("Shower")
  expect tab.count(css(".spotlight")) == 0
}

fn number_in(tab: BrowserTab, selector: Str, attribute: Str) -> F64 {
  tab.attribute(css(selector), attribute)?.to_float() else panic("it isn't a number")
}

// The clock is stopped when the passenger asks. For number 773, both maps are crowded by then.
fn open_following(number: Int) -> BrowserTab {
  tab = open_at(0)
  tab.click("Every passenger")
  tab.type(css("input[type=search]"), "{number}")
  tab.click("Follow passenger {number}")
  tab.click("Pause")
  tab
}

test "a double click zooms in, and the same passenger is still followed" with test_tabs {
  set_time_limit(120s)
  tab = open_following(773)
  before = tab.bounding_box(css(".pooled .layers"))
  tab.double_click(css(".pooled .layers"))
  wait(1s)
  expect tab.bounding_box(css(".pooled .layers")).width > before.width
  expect text_of(tab, ".story b") == "Passenger #773|Passenger #773"
}

type Gesture = button | keys | double_click | double_tap | drag | finger_drag | pinch

fn move_the_map(tab: BrowserTab, gesture: Gesture) {
  map = css(".pooled .map")
  match gesture {
    :button => tab.click(css(".pooled [aria-label='Zoom in']"))
    :keys => tab.press_in("Map: Pooled", "left")
    :double_click => tab.double_click(map)
    :double_tap => for _ in 0..2 { tab.tap(map) }
    :drag => {
      tab.point_at(map, 200.0, 150.0)
      tab.pointer_down()
      tab.point_at(map, 260.0, 150.0)
      tab.pointer_up()
    }
    :finger_drag | :pinch => {
      if gesture == :pinch { tab.finger_down(map, 150.0, 150.0, finger: 2) }
      tab.finger_down(map, 200.0, 150.0)
      tab.finger_move(map, 260.0, 150.0)
      tab.finger_up()
      if gesture == :pinch { tab.finger_up(finger: 2) }
    }
  }
}

test "no way of zooming or panning changes who's followed, if anyone is" with test_tabs {
  set_time_limit(120s)
  tab = if each(true, false) { open_following(773) } else { open_at(2100) }
  followed = text_of(tab, ".story b")
  for gesture in Gesture.all {
    // The map can only be panned once it's zoomed in.
    tab.press_in("Map: Pooled", "0")
    tab.press("+")
    wait(1s)
    before = tab.bounding_box(css(".pooled .layers"))
    move_the_map(tab, gesture)
    wait(1s)
    expect tab.bounding_box(css(".pooled .layers")).x != before.x
    expect "{gesture.name}: {text_of(tab, ".story b")}" == "{gesture.name}: {followed}"
  }
}

test "the story doesn't hide a passenger who asks in the far north" with test_tabs {
  set_time_limit(120s)
  requests = run_of(usual, :nearest_rider).evening.requests
  northern = requests.find_where(asked => asked.origin < streets.columns) else panic("nobody")
  tab = open_following(northern + 1)
  expect not tab.bounding_box(css(".pooled .origin"))
    .overlaps(tab.bounding_box(css(".pooled .story")))
}

test "nothing but its zoom buttons covers any part of a map" with test_tabs {
  set_time_limit(120s)
  (across, down) = each((1440, 900), (360, 1500))
  tab = open_following(773)
  tab.resize(across, down)
  for side in [".nearest", ".pooled"] {
    (map, buttons) = (
      tab.bounding_box(css("{side} .layers")),
      tab.bounding_boxes(
        css("{side} .map [aria-label^=Zoom], {side} .map [aria-label='Show all']")
      ),
    )
    for column in 0..streets.columns by 5 {
      for row in [0, 3, 6, 10, 13, 16, 19] {
        at = streets.position(streets.corner_at(column, row))
        (x, y) = (at.x / width * map.width, at.y / height * map.height)
        spot = BoundingBox { x: map.x + x - 4.0, y: map.y + y - 4.0, width: 8.0, height: 8.0 }

        // This step fails if anything else is at that point.
        if not buttons.any(button => button.overlaps(spot)) {
          tab.point_at(css("{side} .layers"), x, y)
        }
      }
    }

    expect buttons.size == 3
  }
}

test "on a phone, the lower map stays where it is as a story comes and goes" with test_tabs {
  set_time_limit(120s)
  tab = open_following(773)
  tab.resize(360, 1500)
  tab.type("Time", "3600")
  expect text_of(tab, ".nearest .story p").contains("arrived at")
  before = tab.bounding_box(css(".pooled .map"))
  tab.click("Stop following, under Pooled")
  expect tab.count(css(".hint")) == 2 and tab.bounding_box(css(".pooled .map")) == before
}
