// The four photographs of a field, and the nights on which they're taken.
import json { Json }
import ./point { Coordinate, Point }

pub const width = 800
pub const height = 600

// The sky goes on this far past each edge, so that a plate that's out of line has no bare strip.
pub const overhang = 60

// The player searches the first three. The fourth is exposed only to test a prediction.
pub table Plate | numeral: Str {
  first         | "I"
  second        | "II"
  third         | "III"
  fourth        | "IV"
}

pub Plate is Json

pub const searched: List<Plate> = [:first, :second, :third]

// Whether a place is on the glass, and at least `margin` from each edge.
pub fn is_inside(place: Point, margin: Coordinate = 0) -> Bool {
  claim result == (min(place.x, 800 - place.x) >= margin and min(place.y, 600 - place.y) >= margin)
  claim never panics

  margin <= place.x <= width - margin and margin <= place.y <= height - margin
}

pub fn nearest_inside(place: Point) -> Point {
  Point { x: place.x.clamp(0, width), y: place.y.clamp(0, height) }
}

// How many nights after the first plate each of the others is taken. Clouds make the gaps uneven.
pub data Nights { second: Int, third: Int, fourth: Int } where 0 < second < third < fourth <= 12

pub fn Nights.elapsed(self, plate: Plate) -> Int {
  match plate {
    :first => 0
    :second => @second
    :third => @third
    :fourth => @fourth
  }
}
