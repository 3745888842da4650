// Paints the wanderer's path, once the player knows it, and their prediction of where it leads.
import browser
import math { tau }
import ../rules/hunt { Hunt, telescope_radius }
import ../rules/plate { Plate, searched }
import ../rules/point { Point }
import ./ink { Color, Ink, compass, diagonals, mark_radius }
import ./numerals { Ring, specks_on }

// Nothing here may depend on the fourth place, which is for the player to work out.
pub fn paint_prediction(ink: Ink, hunt: Hunt, shown: Plate, cursor: Point?) {
  track = hunt.sky.wanderer.track
  paint_path(ink, hunt, searched, shown, :brass)
  paint_misses(ink, hunt.misses)
  if hunt.aim is some(aim) {
    ink.choose(:blue, :dashed)
    paint_leg(ink, track.place_on(:third), aim, track.nights.fourth - track.nights.third)
    ink.choose(:blue, :bold)
    ink.ring(aim, telescope_radius)
    ink.rays(aim, compass, telescope_radius - 4, telescope_radius + 5)
  }

  if cursor is some(place) {
    ink.choose(:chalk, :dashed)
    ink.ring(place, telescope_radius)
    if hunt.aim is none {
      paint_leg(ink, track.place_on(:third), place, track.nights.fourth - track.nights.third)
    }
  }
}

pub fn paint_outcome(ink: Ink, hunt: Hunt, shown: Plate) {
  color: Color = if hunt.stage == :discovered { :green } else { :brass }
  paint_path(ink, hunt, Plate.all, shown, color)
  paint_misses(ink, hunt.misses)
}

fn paint_path(ink: Ink, hunt: Hunt, plates: [Plate], shown: Plate, color: Color) {
  track = hunt.sky.wanderer.track
  beside = Point { x: track.step.y, y: -track.step.x }
  rings = plates.map(plate => Ring { plate, center: track.place_on(plate) })
  for i, numeral in numerals.place(rings, specks_on(hunt, plates, ink.pixel), beside, ink.pixel) {
    ink.choose(color, if plates[i] == shown { :bold } else { :faint })
    ink.write(plates[i].numeral, numeral)
  }

  ink.rub_off(specks_on(hunt, [shown], ink.pixel))
  ink.choose(color, :faint)
  for i in 1..plates.size {
    nights = track.nights.elapsed(plates[i]) - track.nights.elapsed(plates[i - 1])
    paint_leg(ink, track.place_on(plates[i - 1]), track.place_on(plates[i]), nights)
  }

  for plate in plates {
    ink.choose(color, if plate == shown { :bold } else { :faint })
    ink.ring(track.place_on(plate), mark_radius)
  }
}

// A line from one ring to the next, with a dot for each night between them.
fn paint_leg(ink: Ink, from: Point, to: Point, nights: Int) {
  length = to.minus(from).length()
  if length <= F64(2 * mark_radius) { return }
  (start_x, start_y) = along(from, to, F64(mark_radius) / length)
  (end_x, end_y) = along(to, from, F64(mark_radius) / length)
  ink.pen.begin_path()
  ink.pen.move_to(start_x, start_y)
  ink.pen.line_to(end_x, end_y)
  ink.pen.stroke()

  for night in 1..nights {
    (x, y) = along(from, to, F64(night) / F64(nights))
    ink.pen.begin_path()
    ink.pen.arc(x, y, 3.5 * ink.pixel, 0, tau)
    ink.pen.fill()
  }
}

fn along(from: Point, to: Point, share: F64) -> (F64, F64) {
  (F64(from.x) + F64(to.x - from.x) * share, F64(from.y) + F64(to.y - from.y) * share)
}

fn paint_misses(ink: Ink, misses: [Point]) {
  ink.choose(:red, :faint)
  for miss in misses {
    ink.ring(miss, telescope_radius)
    ink.rays(miss, diagonals, 0, 5)
  }
}
