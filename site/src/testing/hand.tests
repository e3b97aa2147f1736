// Helpers for page tests that use a finger or a mouse as a person does: on a spot of the screen,
// whatever is there by then.
import test_tabs { BrowserTab, css, wait }
import ./page { Screen }

// In pixels, from the window's top left corner.
pub data Spot { x: F64, y: F64 }

pub fn scrolled(tab: BrowserTab) -> F64 { -tab.bounding_box(css("#top")).y }

// The browser scrolls on a thread of its own, and on a busy machine the page hears of it late.
fn wait_until_still(tab: BrowserTab) {
  var place = scrolled(tab), steady_readings = 0
  while steady_readings < 4 {
    wait(10ms)
    steady_readings = if scrolled(tab) == place { steady_readings + 1 } else { 0 }
    place = scrolled(tab)
  }
}

pub fn scroll_down(tab: BrowserTab, pixels: F64) {
  tab.scroll_by(css(".clock"), 0.0, pixels)
  wait_until_still(tab)
}

// Scrolls until the target is this far from the top of the window, or as near to that as it goes.
pub fn scroll_until(tab: BrowserTab, target: Str, y: F64) {
  scroll_down(tab, tab.bounding_box(target).y - y)
}

pub fn middle_of(tab: BrowserTab, target: Str) -> Spot {
  box = tab.bounding_box(target)
  Spot { x: box.x + box.width / 2.0, y: box.y + box.height / 2.0 }
}

pub fn right_end_of(tab: BrowserTab, target: Str) -> Spot {
  box = tab.bounding_box(target)
  Spot { x: box.x + box.width - 1.0, y: box.y + box.height / 2.0 }
}

// A tab's steps take a point of an element. The page has every spot, or else an open dialog has.
fn located(tab: BrowserTab, spot: Spot) -> (Text, F64, F64) {
  surface = css(if tab.count(css("dialog")) == 0 { "html" } else { "dialog" })
  box = tab.bounding_box(surface)
  (surface, spot.x - box.x, spot.y - box.y)
}

pub fn put_finger(tab: BrowserTab, spot: Spot) {
  (surface, x, y) = located(tab, spot)
  tab.finger_down(surface, x, y)
}

pub fn move_finger(tab: BrowserTab, spot: Spot) {
  (surface, x, y) = located(tab, spot)
  tab.finger_move(surface, x, y)
}

// A finger takes eight moves for each leg. On a busy machine Chromium scrolls by a few moves too
// many or too few, so a test that measures the scroll needs more legs, to keep the moves short.
pub fn swipe(tab: BrowserTab, from: Spot, across: F64, down: F64, legs: Int = 1) {
  put_finger(tab, from)
  for leg in 1..=legs {
    share = F64(leg) / F64(legs)
    move_finger(tab, Spot { x: from.x + across * share, y: from.y + down * share })
  }

  tab.finger_up()
  wait_until_still(tab)
}

pub fn press_on(tab: BrowserTab, screen: Screen, spot: Spot) {
  if screen.is_touch {
    put_finger(tab, spot)
    tab.finger_up()
  } else {
    (surface, x, y) = located(tab, spot)
    tab.point_at(surface, x, y)
    tab.pointer_down()
    tab.pointer_up()
  }
}
