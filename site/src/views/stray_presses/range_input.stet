// Scrolling never sets a slider. Left to itself, the browser's slider jumps to a finger as that
// lands, before anyone can tell whether it has come to set the slider or to scroll the page.
import browser

// By the time a finger has gone this many pixels, the browser has decided whether it's scrolling.
const deciding_distance = 16.0

// Where a finger landed. `asked` is the value under it, which is only chosen if this turns out to
// be a tap.
data Landing { x: F64, y: F64, may_tap: Bool, asked: Int? = none }

type Finger = away | landed(Landing) | dragging | scrolling

pub view RangeInput(position: Int, on.choose: Int, ...input) {
  var finger = Finger.away

  fn offer(asked: Int) {
    match @finger {
      :away | :dragging => on.choose(asked)
      :landed(landing) => @finger = :landed(Landing { ..landing, asked })
      :scrolling => {}
    }
  }

  fn land(event: TouchEvent) {
    touch = event.target_touches.first() else panic("a touch has a finger")

    // A touch can't be canceled if it lands to stop the page gliding.
    @finger = :landed(Landing { x: touch.client_x, y: touch.client_y, may_tap: event.cancelable })
  }

  fn move(event: browser.PointerEvent) {
    :landed(landing) = @finger else return
    (across, down) = ((event.client_x - landing.x).abs(), (event.client_y - landing.y).abs())
    if max(across, down) < deciding_distance { return }
    @finger = if across > down { :dragging } else { :scrolling }
  }

  fn lift() {
    :landed(landing) = @finger else return
    if landing.may_tap and landing.asked is some(asked) { on.choose(asked) }
  }

  fn watch_fingers(slider: HTMLElement) {
    slider.on_touchstart(event => land(event), passive: false)
    slider.on_pointermove(event => move(event))
    slider.on_pointerup(_ => lift())
    slider.on_pointercancel(_ => if @finger is not :away { @finger = :scrolling })
    slider.on_touchend(_ => @finger = :away)
    slider.on_touchcancel(_ => @finger = :away)
  }

  <input
    type="range"
    min="0"
    ...
    value={position}
    on.input={offer(value)}
    on.mount={watch_fingers(element)}
  />
}
