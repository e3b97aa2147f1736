// The browser's slider, made safe to scroll from. Left to itself it jumps to a finger as that
// lands, before anyone can tell whether it has come to set the slider or to scroll the page.
import browser

// By the time a finger has gone this many pixels, the browser has decided whether it's scrolling.
const deciding_distance = 16.0

type Finger = away | landed(x: F64, y: F64, may_tap: Bool) | dragging | scrolling

pub view RangeInput(position: Int, on.choose: Int, ...input) {
  var finger = Finger.away

  // The value under a finger that has landed, which is only chosen if that turns out to be a tap.
  var held: Int? = none

  fn offer(asked: Int) {
    match @finger {
      :away | :dragging => on.choose(asked)
      :landed(..) => @held = asked
      :scrolling => {}
    }
  }

  fn land(event: TouchEvent) {
    touch = event.target_touches.first() else panic("a touch has a finger")

    // A touch can't be canceled if it lands to stop the page gliding.
    @finger = :landed(touch.client_x, touch.client_y, event.cancelable)
    @held = none
  }

  fn move(event: browser.PointerEvent) {
    :landed(x, y, _) = @finger else return
    (across, down) = ((event.client_x - x).abs(), (event.client_y - y).abs())
    if max(across, down) < deciding_distance { return }
    @finger = if across > down { :dragging } else { :scrolling }
  }

  fn lift() {
    if @finger is :landed(_, _, true) and @held is some(asked) { on.choose(asked) }
  }

  fn watch_fingers(slider: HTMLElement) {
    slider.on_touchstart(event => land(event), passive: false)
    slider.on_pointermove(event => move(event))
    slider.on_pointerup(_ => lift())
    slider.on_pointercancel(_ => if @finger is not :away { @finger = :scrolling })
    slider.on_touchend(_ => @finger = :away)
    slider.on_touchcancel(_ => @finger = :away)
  }

  <input
    type="range"
    min="0"
    ...
    value={position}
    on.input={offer(value)}
    on.mount={watch_fingers(element)}
  />
}
