// How far the eyepiece is zoomed in, and on what.
import browser
import extra/gestures { Motion }
import extra/zoomable/zoom { Extent, Zoom, drawn_at, point_at }
import ./game
import ./rules/hint { Region }
import ./rules/plate { height, width }
import ./rules/point { Point }
import ./rules/sweep { Panel, panel_width }

pub const strongest = 4.0

// Everything here is in plate units, as if the eyepiece were as large as a plate.
const across = Extent(F64(width), F64(width))
const down = Extent(F64(height), F64(height))

pub var zoom = Zoom()

pub live is_zoomed = @zoom.scale > 1.0

// The sweep's panel that fills the eyepiece, until the view is panned or zoomed.
pub var panel: Panel? = none

pub fn follow(motion: Motion) {
  @zoom.follow(motion, across, down, strongest)
  @panel = none
}

pub fn show_panel(shown: Panel) {
  box = sweep.region_of(shown)
  middle = Point { x: (box.left + box.right) / 2, y: (box.top + box.bottom) / 2 }
  center_on(middle, F64(width) / F64(panel_width))
  @panel = shown
}

// A factor of 0 goes all the way out.
pub fn magnify(factor: F64) {
  scale = if factor == 0.0 { 1.0 / strongest } else { factor }
  follow(Motion { x: F64(width) / 2.0, y: F64(height) / 2.0, scale })
}

// The place on the plate that's drawn at this point of the eyepiece.
pub fn place_at(x: F64, y: F64) -> Point {
  Point.nearest(
    point_at(x, @zoom.x, @zoom.scale, across) * F64(width),
    point_at(y, @zoom.y, @zoom.scale, down) * F64(height),
  )
}

pub fn center() -> Point { place_at(F64(width) / 2.0, F64(height) / 2.0) }

pub fn pan(step: Point) { center_on(center().plus(step), @zoom.scale) }

pub fn keep_in_view(place: Point) {
  // A cursor that has stopped at the plate's edge mustn't end the sweep.
  if @panel is some(shown) and sweep.region_of(shown).has(place) { return }
  (near, far) = (place_at(0.0, 0.0), place_at(F64(width), F64(height)))
  if not (near.x < place.x < far.x and near.y < place.y < far.y) { center_on(place, @zoom.scale) }
}

// Shows the whole plate if any of the box is out of the eyepiece, and scrolls to the eyepiece if
// any is out of the window.
pub fn bring_into_view(box: Region) {
  if not (fits(box.left, box.right, @zoom.x, across) and fits(box.top, box.bottom, @zoom.y, down)) {
    magnify(0.0)
  }

  frame = document.element("div#viewer").get_bounding_client_rect()
  pixels_per_unit = frame.height / down.frame
  top = frame.top + in_eyepiece(box.top, @zoom.y, down) * pixels_per_unit
  bottom = frame.top + in_eyepiece(box.bottom, @zoom.y, down) * pixels_per_unit
  if top < 0.0 or bottom > F64(Window.size().1) { Window.scroll_into_view("viewer") }
}

// Rounding mustn't put a box out of view when it shares an edge with a panel or the plate.
fn fits(from: Int, to: Int, middle: F64, extent: Extent) -> Bool {
  in_eyepiece(from, middle, extent) > -0.001
    and in_eyepiece(to, middle, extent) < extent.frame + 0.001
}

fn in_eyepiece(place: Int, middle: F64, extent: Extent) -> F64 {
  drawn_at(F64(place) / extent.picture, middle, @zoom.scale, extent)
}

fn center_on(place: Point, scale: F64) {
  @zoom = Zoom(scale, F64(place.x) / F64(width), F64(place.y) / F64(height))

  // Following a motion, even one that goes nowhere, pulls the view back inside the plate's edges.
  magnify(1.0)
}

// This leaves room for the path behind the third mark and for the prediction, whichever way they
// go.
fn close_in_on_path() {
  track = game.hunt.sky.wanderer.track
  nights = max(track.nights.third, track.nights.fourth - track.nights.third)
  reach = track.step.times(nights).length() + 50.0
  center_on(track.place_on(:third), F64(height) / 2.0 / reach)
}

task follow_hunt {
  restart on game.openings, game.hunt.stage

  @panel = none
  match game.hunt.stage {
    :predicting | :discovered => close_in_on_path()
    :aligning | :searching | :lost => @zoom = Zoom()
  }
}
