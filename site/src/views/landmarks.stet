// The places that the page can jump to.

pub const page_top: Literal = "top"
pub const play_button: Literal = "play"

// The focus goes up too, or a keyboard would be left out of sight.
pub fn go_to_maps() {
  Window.scroll_to(page_top)
  Window.focus(play_button)
}
