// How far the eyepiece is zoomed in, and on what.
import extra/gestures { Motion }
import extra/zoomable/zoom { Extent, Zoom, drawn_at, point_at }
import ./game
import ./rules/hint { Region }
import ./rules/plate { height, width }
import ./rules/point { Point }
import ./rules/sweep { Panel, panel_width }

pub const strongest = 4.0

// Everything here is in plate units, as if the eyepiece were as large as a plate.
const across = Extent(F64(width), F64(width))
const down = Extent(F64(height), F64(height))

pub var zoom = Zoom()

pub live is_zoomed = @zoom.scale > 1.0

// The sweep's panel that fills the eyepiece, until the view is panned or zoomed.
pub var panel: Panel? = none

// Every change of view goes through this, so each one says whether it's in the sweep.
fn look(next: Zoom, panel: Panel? = none) {
  @zoom = next
  @panel = panel
}

pub fn show_all() { look(Zoom()) }

pub fn show_panel(shown: Panel) {
  box = sweep.region_of(shown)
  middle = Point { x: (box.left + box.right) / 2, y: (box.top + box.bottom) / 2 }
  look(centered_on(middle, F64(width) / F64(panel_width)), panel: shown)
}

pub fn follow(motion: Motion) { look(moved(@zoom, motion)) }

pub fn magnify(factor: F64) { follow(about_middle(factor)) }

pub fn pan(step: Point) { look(centered_on(center().plus(step), @zoom.scale)) }

// Pans to a place that the keys have steered to, once it reaches the edge of the eyepiece.
pub fn pan_after(place: Point) {
  // A cursor that has stopped at the plate's edge mustn't end the sweep.
  if @panel is some(shown) and sweep.region_of(shown).has(place) { return }
  spot = Region { left: place.x, top: place.y, right: place.x, bottom: place.y }
  if not shows(spot, margin: 0.5) { look(centered_on(place, @zoom.scale)) }
}

// Whether all of a box is in the eyepiece, with `margin` to spare. The default forgives rounding,
// which mustn't put a box out of view when it shares an edge with a panel or the plate.
pub fn shows(box: Region, margin: F64 = -0.001) -> Bool {
  (left, top) = exact_place_at(0.0, 0.0)
  (right, bottom) = exact_place_at(F64(width), F64(height))
  left < F64(box.left) - margin
    and top < F64(box.top) - margin
    and F64(box.right) + margin <= right
    and F64(box.bottom) + margin <= bottom
}

// The place on the plate that's drawn at this point of the eyepiece.
pub fn place_at(x: F64, y: F64) -> Point {
  (plate_x, plate_y) = exact_place_at(x, y)
  Point.nearest(plate_x, plate_y)
}

fn exact_place_at(x: F64, y: F64) -> (F64, F64) {
  (
    point_at(x, @zoom.x, @zoom.scale, across) * F64(width),
    point_at(y, @zoom.y, @zoom.scale, down) * F64(height),
  )
}

pub fn center() -> Point { place_at(F64(width) / 2.0, F64(height) / 2.0) }

// How far down the eyepiece a row of the plate is drawn.
pub fn drawn_y(y: Int) -> F64 { drawn_at(F64(y) / F64(height), @zoom.y, @zoom.scale, down) }

fn centered_on(place: Point, scale: F64) -> Zoom {
  within_edges(Zoom(scale, F64(place.x) / F64(width), F64(place.y) / F64(height)))
}

// A Zoom keeps itself inside the plate's edges only as it moves, so this moves it by nothing.
fn within_edges(view: Zoom) -> Zoom { moved(view, about_middle(1.0)) }

fn moved(take view: Zoom, motion: Motion) -> Zoom {
  view.follow(motion, across, down, strongest)
  view
}

fn about_middle(scale: F64) -> Motion {
  Motion { x: F64(width) / 2.0, y: F64(height) / 2.0, scale }
}

// This leaves room for the path behind the third mark and for the prediction, whichever way they
// go.
fn close_in_on_path() {
  track = game.hunt.sky.wanderer.track
  nights = max(track.nights.third, track.nights.fourth - track.nights.third)
  reach = track.step.times(nights).length() + 50.0
  look(centered_on(track.place_on(:third), F64(height) / 2.0 / reach))
}

task follow_hunt {
  restart on game.openings, game.hunt.stage

  match game.hunt.stage {
    :predicting | :discovered => close_in_on_path()
    :aligning | :searching | :lost => show_all()
  }
}
