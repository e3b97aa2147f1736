// Ignores a quick second press if the first has moved another control under it, as happens when the
// page jumps to the maps or a dialog closes. It listens at the window, so it covers every control.
// Stet drops such a click by itself, but a slider is set by the press, before there's any click.
import browser

// A double press's halves are up to half a second apart. The rest is for a page that's running
// late.
const quick = 600ms

// A finger's second tap lands within this many pixels of its first.
const same_spot = 40.0

// `under` is what was at the spot. That needn't be in the control, since a tap can just miss one.
data Press { x: F64, y: F64, control: Element?, under: Element? }

var first: Press? = none
var is_ignoring = false

fn press_of(event: browser.PointerEvent) -> Press {
  target = event.target_element
  Press {
    x: event.client_x,
    y: event.client_y,
    control: target?.closest("button, input, select, .map") else target,
    under: document.element_from_point(event.client_x, event.client_y),
  }
}

fn Press.has_moved(self) -> Bool { document.element_from_point(@x, @y) != @under }

fn Press.is_astray(self, earlier: Press) -> Bool {
  max((@x - earlier.x).abs(), (@y - earlier.y).abs()) <= same_spot
    and @control != earlier.control
    and earlier.has_moved()
}

// This runs for as long as another press would be a second one. It ends as soon as the first is
// seen to have moved nothing, so that a scroll of the person's own isn't taken for its doing.
action await_second() {
  restart if running

  _ = await Window.next_frame()
  if @first is some(press) and press.has_moved() { await sleep(quick) }
}

fn begin(event: browser.PointerEvent) {
  press = press_of(event)
  @is_ignoring = await_second.running and @first is some(earlier) and press.is_astray(earlier)
  await_second.stop()
  if not @is_ignoring { @first = press }
  drop_if_ignored(event)
}

// A tap's click can come a frame after its finger lifts, and a slider gets none, so both end a
// press.
fn end(event: browser.PointerEvent) {
  await_second()
  drop_if_ignored(event)
}

fn drop_if_ignored(event: Event) {
  if not @is_ignoring { return }
  event.prevent_default()
  event.stop_propagation()
}

pub fn guard() {
  window.on_pointerdown(event => begin(event), capture: true)
  window.on_mousedown(event => drop_if_ignored(event), capture: true)
  window.on_pointerup(event => end(event), capture: true)
  window.on_dblclick(event => drop_if_ignored(event), capture: true)

  // The keyboard's clicks have a count of 0.
  window.on_click(event => if event.detail > 0 { end(event) }, capture: true)
}
