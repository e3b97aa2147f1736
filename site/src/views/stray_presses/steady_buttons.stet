// Buttons that stay put on the screen when they're pressed, whatever that changes round them. The
// style sheet beside this file does its part by keeping the page's scroll bar showing.
import browser

// The height that the panel keeps after a press. If it got any shorter while the page's foot was in
// sight, the browser would scroll to make up for that.
var kept_height = 0.0

fn panel_box() -> DOMRect { document.element("#steady-panel").get_bounding_client_rect() }

// None of the panel is needed past the foot of the window.
fn keep_up_to(height: F64) {
  @kept_height = (F64(window.inner_height) - panel_box().top).clamp(0.0, height)
}

// The panel that the buttons are in. It gives back its spare room as the page is scrolled up, down
// to `least_rems`.
pub view SteadyPanel(least_rems: Int, children: view(), ...section) {
  fn watch_scrolling() {
    window.on_scroll(_ => if @kept_height > 0.0 { keep_up_to(@kept_height) })
  }

  <section
    id="steady-panel"
    style.min-height="max({least_rems}rem, {@kept_height}px)"
    on.mount={watch_scrolling()}
    ...
  >
    children()
  </section>
}

pub view SteadyButtons(children: view(), ...div) {
  var top_when_pressed = 0.0

  fn note_place() {
    box = panel_box()
    @top_when_pressed = box.top
    keep_up_to(box.height)
  }

  // Words above the panel can take a line more or less when the clock moves.
  action return_to_place() {
    restart if running

    await next_draw()
    window.scroll_by(0.0, panel_box().top - @top_when_pressed)
  }

  // A click comes past here on its way to a button, and again on its way back.
  fn watch_clicks(buttons: HTMLElement) {
    buttons.on_click(_ => note_place(), capture: true)
    buttons.on_click(_ => return_to_place())
  }

  <div on.mount={watch_clicks(element)} ...>children()</div>
}
