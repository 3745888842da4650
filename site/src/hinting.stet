// What Hint's button and key do.
import browser
import ./game
import ./lens
import ./rules/hint { Region }
import ./rules/plate { height }

// A hint counts against the rating, so all of its box has to be seen.
pub fn take_hint() {
  if not game.hunt.can_take_hint() { return }
  game.play(:take_hint)
  box = game.hunt.hinted_region() else panic("a hint has a box")
  if not lens.shows(box) { lens.show_all() }
  if is_scrolled_away(box) { Window.scroll_into_view("viewer") }
}

// Whether any of a box that's in the eyepiece is above or below the window.
fn is_scrolled_away(box: Region) -> Bool {
  frame = document.element("div#viewer").get_bounding_client_rect()
  pixels_per_unit = frame.height / F64(height)
  top = frame.top + lens.drawn_y(box.top) * pixels_per_unit
  bottom = frame.top + lens.drawn_y(box.bottom) * pixels_per_unit
  top < 0.0 or bottom > F64(Window.size().1)
}
