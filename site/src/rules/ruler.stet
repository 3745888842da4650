// The ruler carries two marks on at a steady pace. It's given the marks and the nights but never
// the sky, so it can't tell the wanderer from any other speck.
import ./plate { Nights, Plate, height, width }
import ./point { Coordinate, Point }
import ./sky { Sky }

pub type Reading = too_few_marks | unmoved | off_plate(Plate) | ring(plate: Plate, center: Point)

// With all three marks, it's II's that's put to the test.
pub fn read(first: Point?, second: Point?, third: Point?, nights: Nights) -> Reading {
  claim never panics
  claim match (first, second, third) {
    (some(a), _, some(c)) => is_reading(result, (a, 0), (c, nights.third), :second, nights.second)
    (some(a), some(b), none) => is_reading(result, (a, 0), (b, nights.second), :third, nights.third)
    (none, some(b), some(c)) => is_reading(result, (b, nights.second), (c, nights.third), :first, 0)
    else => result == :too_few_marks
  }

  match (first, second, third) {
    (some(a), _, some(c)) => carry((a, 0), (c, nights.third), :second, nights.second)
    (some(a), some(b), none) => carry((a, 0), (b, nights.second), :third, nights.third)
    (none, some(b), some(c)) => carry((b, nights.second), (c, nights.third), :first, 0)
    else => :too_few_marks
  }
}

fn carry(from: (Point, Int), to: (Point, Int), wanted: Plate, night: Int) -> Reading {
  proved require 0 <= from.1 < to.1 <= 12 and 0 <= night <= 12
  claim never panics
  claim is_reading(result, from, to, wanted, night)

  if from.0 == to.0 { return :unmoved }
  (since, span) = (night - from.1, to.1 - from.1)
  x = along(from.0.x, to.0.x, since, span)
  y = along(from.0.y, to.0.y, since, span)
  if not (0 <= x <= width and 0 <= y <= height) { return :off_plate(wanted) }
  :ring(wanted, Point { x, y })
}

// What goes from `a` to `b` in `span` nights is here after `since` of them. A half rounds upward.
fn along(a: Coordinate, b: Coordinate, since: Int, span: Int) -> Int {
  proved require 0 < span <= 12 and -12 <= since <= 12
  claim never panics
  claim -span <= 2 * (a * (span - since) + b * since) - 2 * span * result < span

  a + (2 * (b - a) * since + span).floor_div(2 * span)
}

// `from` and `to` are each a mark and its night. Steady motion puts the speck at their mean, each
// weighted by the nights on its far side. `x` and `y` are that place in halves of a unit, times
// `span`, so that nothing is divided.
spec fn is_reading(
  reading: Reading,
  from: (Point, Int),
  to: (Point, Int),
  wanted: Plate,
  night: Int,
) -> Bool {
  span = to.1 - from.1
  x = 2 * (from.0.x * (to.1 - night) + to.0.x * (night - from.1))
  y = 2 * (from.0.y * (to.1 - night) + to.0.y * (night - from.1))
  if from.0 == to.0 {
    reading == :unmoved
  } else if -span <= x < 1601 * span and -span <= y < 1201 * span {
    reading is :ring(on, center)
      and on == wanted
      and -span <= x - 2 * span * center.x < span
      and -span <= y - 2 * span * center.y < span
  } else {
    reading == :off_plate(wanted)
  }
}

// From any two or three of the wanderer's places, the ring is exactly on one of its first three.
pub proof fn the_ruler_stops_short_of_the_fourth_place(sky: Sky, unmarked: Plate) {
  spec track = sky.wanderer.track
  spec first = if unmarked == :first { none } else { some(track.place_on(:first)) }
  spec second = if unmarked == :second { none } else { some(track.place_on(:second)) }
  spec third = if unmarked == :third { none } else { some(track.place_on(:third)) }
  spec ringed = if unmarked == :fourth { Plate.second } else { unmarked }
  claim read(first, second, third, track.nights) == :ring(ringed, track.place_on(ringed))
  claim track.place_on(ringed) != track.place_on(:fourth)

  keeps_to_the_path(sky, :first, :second, :third)
  keeps_to_the_path(sky, :first, :third, :second)
  keeps_to_the_path(sky, :second, :third, :first)
}

proof fn keeps_to_the_path(sky: Sky, from: Plate, to: Plate, wanted: Plate) {
  require Int(from) < Int(to)

  spec track = sky.wanderer.track
  spec a = track.place_on(from)
  spec b = track.place_on(to)
  spec c = track.place_on(wanted)
  spec start = track.nights.elapsed(from)
  spec end = track.nights.elapsed(to)
  spec night = track.nights.elapsed(wanted)
  claim carry((a, start), (b, end), wanted, night) == :ring(wanted, c)

  prove a != b and plate.is_inside(c)
  prove a.x * (end - night) + b.x * (night - start) == c.x * (end - start)
  prove a.y * (end - night) + b.y * (night - start) == c.y * (end - start)
}
