// Ignores a quick second press if the first has moved another control under it, as happens when the
// page jumps to the maps or a dialog closes. It listens at the window, so it covers every control.
// Stet drops such a click by itself, but a slider is set by the press, before there's any click.
import browser

// A double press's halves are up to half a second apart. The rest is for a page that's running
// late.
const quick = 600ms

// A finger's second tap lands within this many pixels of its first.
const same_spot = 40.0

// Presses anywhere in an element of this class are on one control, as those in a button are.
pub const one_control: Literal = "one-control"

// `under` is what was at the spot. That needn't be in the control, since a tap can just miss one.
data Press { x: F64, y: F64, control: Element?, under: Element? }

// A press that counted, and any strays that have followed it.
data Burst {
  first: Press,
  is_open: Bool = false,        // Another press now would be a quick second one.
  ends_in_stray: Bool = false,  // The latest press is being ignored.
}

var burst: Burst? = none

fn press_of(event: browser.PointerEvent) -> Press {
  target = event.target_element
  Press {
    x: event.client_x,
    y: event.client_y,
    control: target?.closest("button, input, select, .{one_control}") else target,
    under: document.element_from_point(event.client_x, event.client_y),
  }
}

fn Press.has_moved(self) -> Bool { document.element_from_point(@x, @y) != @under }

// Whether the first press has just moved another control to where this one lands.
fn Burst.should_ignore(self, press: Press) -> Bool {
  @is_open
    and max((press.x - @first.x).abs(), (press.y - @first.y).abs()) <= same_spot
    and press.control != @first.control
    and @first.has_moved()
}

// The burst closes as soon as its first press is seen to have moved nothing, so that a scroll of
// the person's own isn't taken for its doing.
action hold_open() {
  restart if running

  set_open(true)
  _ = await Window.next_frame()
  if @burst is some(latest) and latest.first.has_moved() { await sleep(quick) }
  set_open(false)
}

fn set_open(is_open: Bool) {
  if edit @burst is some(latest) { latest.is_open = is_open }
}

fn begin(event: browser.PointerEvent) {
  hold_open.stop()
  press = press_of(event)
  @burst = if @burst is some(latest) and latest.should_ignore(press) {
    Burst { first: latest.first, ends_in_stray: true }
  } else {
    Burst { first: press }
  }

  drop_if_stray(event)
}

// A tap's click can come a frame after its finger lifts, and a slider gets none, so both end a
// press.
fn end(event: browser.PointerEvent) {
  hold_open()
  drop_if_stray(event)
}

fn drop_if_stray(event: Event) {
  if @burst is some(latest) and latest.ends_in_stray {
    event.prevent_default()
    event.stop_propagation()
  }
}

pub fn guard() {
  window.on_pointerdown(event => begin(event), capture: true)
  window.on_mousedown(event => drop_if_stray(event), capture: true)
  window.on_pointerup(event => end(event), capture: true)
  window.on_dblclick(event => drop_if_stray(event), capture: true)

  // The keyboard's clicks have a count of 0.
  window.on_click(event => if event.detail > 0 { end(event) }, capture: true)
}
