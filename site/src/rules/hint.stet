// A hint is a box round the wanderer's first three places, which shrinks each time it's asked for.
import ./plate { height, searched, width }
import ./point { Point }
import ./sky { Wanderer }
import ./track { Track }

pub const most_hints = 3

pub data Region { left: Int, top: Int, right: Int, bottom: Int }

pub fn Region.has(self, place: Point) -> Bool {
  @left <= place.x <= @right and @top <= place.y <= @bottom
}

table slack(hints: Int) -> Int {
  1    => 300
  2    => 130
  else => 20
}

// Whether a place is well inside a box, so that the box's edge doesn't cut through a speck there.
pub spec fn surrounds(box: Region, place: Point) -> Bool {
  box.left + 16 <= place.x <= box.right - 16 and box.top + 16 <= place.y <= box.bottom - 16
}

// Whether a box is at most `spare` wider and taller than the path from plate I to plate III.
pub spec fn is_snug(box: Region, track: Track, spare: Int) -> Bool {
  box.right - box.left <= track.step.x.abs() * track.nights.third + spare
    and box.bottom - box.top <= track.step.y.abs() * track.nights.third + spare
}

pub fn region(wanderer: Wanderer, hints: Int) -> Region {
  require wanderer.is_findable()
  claim every plate in searched { result.has(wanderer.place_on(plate)) }

  (first, third) = (wanderer.place_on(:first), wanderer.place_on(:third))
  (left, right) = padded(first.x, third.x, slack(hints), width)
  (top, bottom) = padded(first.y, third.y, slack(hints), height)
  Region { left, top, right, bottom }
}

// The slack is shared unevenly between the two sides, or the middle of the box would be the answer.
fn padded(a: Int, b: Int, slack: Int, extent: Int) -> (Int, Int) {
  border = 16
  before = slack * (1 + a % 9) / 10
  (max(min(a, b) - border - before, 0), min(max(a, b) + border + slack - before, extent))
}
