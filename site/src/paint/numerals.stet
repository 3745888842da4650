// Finds room beside each ring for its plate's numeral. Sizes are in plate units.
import math { tau }
import ../rules/exposure
import ../rules/hunt { Hunt }
import ../rules/plate { Plate, height, width }
import ../rules/point { Point }
import ./ink { mark_radius }

pub data Ring { plate: Plate, center: Point }

// A round patch to keep off. It may cover a speck, a ring, a note or a numeral.
pub data Disc { center: Point, radius: F64 }

// The bright part of each image, which has to be left bare. `pixel` is the size of one of the
// screen's pixels.
pub fn specks_on(hunt: Hunt, plates: [Plate], pixel: F64) -> List<Disc> {
  conditions = exposure.exposures(hunt.field)
  images = plates.flat_map(plate => exposure.images(hunt.sky, plate, conditions[Int(plate)]))

  // The whole of a large star's core would take its own ring with it.
  images.map(image => Disc {
    center: image.place,
    radius: 0.45 * F64(min(image.radius, mark_radius)) + 0.6 * pixel,
  })
}

// A numeral's ink stays within `across` and `down` of its center.
pub data Numeral { center: Point, across: F64, down: F64 }

// How many ways round a ring are tried.
const bearings = 24

// The sizes below are in the screen's pixels. `gaps` are how far from its ring a numeral may be.
const gaps = [5.0, 8.0, 11.0, 14.0, 17.0, 20.0, 32.0, 44.0]
const far_gap = 23.0
const half_height = 6.0

table half_width(plate: Plate) -> F64 {
  :first            => 3.0
  :second           => 6.0
  :third or :fourth => 9.0
}

// There's a numeral for each ring, in order. Each goes toward `side` if there's room there.
pub fn place(rings: [Ring], obstacles: [Disc], side: Point, pixel: F64) -> List<Numeral> {
  var placed = List<Numeral>()
  for ring in rings {
    choices = choices_round(ring, mark_radius, gaps, side, pixel)
    near = within_reach(obstacles, ring, choices)
    others = rings.filter(it => it.center != ring.center)

    // In a crowd every choice has some fault, so they're weighed with the worst first. A numeral
    // that's left on a speck is rubbed off it.
    best = choices.min_by(choice => {
      own = choice.distance_to(ring)
      is_blocked = not choice.is_on_plate()
        or rings.any(it => choice.gap_to(it.center) <= F64(mark_radius) + pixel)
        or placed.any(it => choice.touches(it, pixel))
      is_far = choice.gap_to(ring.center) > F64(mark_radius) + far_gap * pixel
      is_misleading = others.any(it => choice.distance_to(it) < own)
      is_vague = others.any(it => choice.distance_to(it) < 1.3 * own)
      (is_blocked, is_far, is_misleading, choice.depth_in(near), is_vague)
    })

    placed.push(best else panic("there are no choices"))
  }

  placed
}

// There may be hundreds of suspects, so a numeral of theirs tries only the places that are right by
// its outline. It goes below if there's room.
pub fn place_beside(ring: Ring, radius: Int, obstacles: [Disc], pixel: F64) -> Numeral {
  choices = choices_round(ring, radius, [2.0], Point { y: 1 }, pixel)
  near = within_reach(obstacles, ring, choices)
  choices.min_by(it => (not it.is_on_plate(), it.depth_in(near))) else panic("there are no choices")
}

fn within_reach(obstacles: [Disc], ring: Ring, choices: [Numeral]) -> List<Disc> {
  reach = choices.map(it => it.distance_to(ring) + it.across + it.down).max()
    else panic("there are no choices")
  obstacles.filter(it => it.center.minus(ring.center).length() < reach + it.radius)
}

// The closest come first, and of those, the ones that turn least from `side`.
fn choices_round(
  ring: Ring,
  radius: Int,
  spacings: [F64],
  side: Point,
  pixel: F64,
) -> List<Numeral> {
  (across, down) = (half_width(ring.plate) * pixel, half_height * pixel)
  spacings.flat_map(gap => List.filled_by(bearings, i => {
    turn = if i % 2 == 0 { i / 2 } else { -(i + 1) / 2 }
    angle = F64(side.y).atan2(F64(side.x)) + tau * F64(turn) / F64(bearings)
    (x, y) = (angle.cos(), angle.sin())
    distance = F64(radius) + gap * pixel + across * x.abs() + down * y.abs()
    Numeral { center: ring.center.plus(Point.nearest(x * distance, y * distance)), across, down }
  }))
}

// A disc round it, for other numerals to keep off.
pub fn Numeral.outline(self) -> Disc { Disc { center: @center, radius: @across + @down } }

fn Numeral.depth_in(self, obstacles: [Disc]) -> F64 {
  obstacles.sum(it => max(it.radius - @gap_to(it.center), 0.0))
}

fn Numeral.is_on_plate(self) -> Bool {
  @across <= F64(@center.x) <= F64(width) - @across
    and @down <= F64(@center.y) <= F64(height) - @down
}

fn Numeral.distance_to(self, ring: Ring) -> F64 { ring.center.minus(@center).length() }

// This measures from the numeral's edge, and not from its center.
fn Numeral.gap_to(self, spot: Point) -> F64 {
  apart = spot.minus(@center)
  max(F64(apart.x.abs()) - @across, 0.0).hypot(max(F64(apart.y.abs()) - @down, 0.0))
}

// Side by side they need a space, or I and II would be read as III.
fn Numeral.touches(self, other: Numeral, pixel: F64) -> Bool {
  apart = other.center.minus(@center)
  F64(apart.x.abs()) <= @across + other.across + 5.0 * pixel
    and F64(apart.y.abs()) <= @down + other.down
}
