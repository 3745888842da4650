// Places are whole numbers of plate units, so that the rules about them are exact.
import json { Json }

// The range is far wider than a plate, and shows that no squared distance can overflow.
const limit = 1_000_000

pub type Coordinate = Int where -limit <= it <= limit

// A place or a step, with y pointing down.
pub data Point { x: Coordinate = 0, y: Coordinate = 0 }
pub Point is Json

pub fn Point.nearest(x: F64, y: F64) -> Point {
  Point { x: x.round().to_int_clamped(-limit, limit), y: y.round().to_int_clamped(-limit, limit) }
}

pub fn Point.plus(self, other: Point) -> Point { Point { x: @x + other.x, y: @y + other.y } }
pub fn Point.minus(self, other: Point) -> Point { Point { x: @x - other.x, y: @y - other.y } }
pub fn Point.times(self, factor: Int) -> Point { Point { x: @x * factor, y: @y * factor } }

pub fn Point.squared_distance(self, other: Point) -> Int {
  (@x - other.x) * (@x - other.x) + (@y - other.y) * (@y - other.y)
}

pub type Distance = Int where 0 <= it <= limit

// Most of the game's claims measure with this, so its own claim doesn't call the code.
pub fn Point.is_within(self, distance: Distance, other: Point) -> Bool {
  spec across = other.x - @x
  spec down = other.y - @y
  claim result == (across * across + down * down <= distance * distance)
  claim never panics

  @squared_distance(other) <= distance * distance
}

pub fn Point.length(self) -> F64 { F64(@squared_distance(Point {})).sqrt() }

// The triangle inequality, in a form that needs no square roots.
pub proof fn no_shortcut(from: Point, via: Point, to: Point) {
  claim from.squared_distance(to) <= 2 * from.squared_distance(via) + 2 * to.squared_distance(via)
}

expect Point { x: 4, y: 6 }.is_within(5, Point { x: 1, y: 2 })
expect not Point { x: 4, y: 7 }.is_within(5, Point { x: 1, y: 2 })
expect Point { x: -3, y: 4 }.length() == 5.0
