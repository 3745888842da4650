// Steady motion: the wanderer's own, and whatever could be mistaken for it.
import ./plate { Nights, Plate, is_inside }
import ./point { Point }

// Three specks pass for a wanderer if the middle one is this close to where it ought to be.
pub const run_tolerance = 12

// The wanderer takes the same step every night.
pub data Track { start: Point, step: Point, nights: Nights }
  where is_inside(start) and step.x.abs() <= 100 and step.y.abs() <= 100

pub fn Track.place_on(self, plate: Plate) -> Point {
  spec elapsed = [0, @nights.second, @nights.third, @nights.fourth][Int(plate)]
  claim result.x == @start.x + elapsed * @step.x and result.y == @start.y + elapsed * @step.y

  @start.plus(@step.times(@nights.elapsed(plate)))
}

// Steady motion puts the middle speck at the mean of the outer two, each weighted by the nights on
// its far side. This is how far from there it lies along one axis, times all of the nights.
spec fn straying(first: Int, second: Int, third: Int, nights: Nights) -> Int {
  second * nights.third - (first * (nights.third - nights.second) + third * nights.second)
}

// Whether places on the first three plates look like one object that's moving steadily.
pub fn is_run(first: Point, second: Point, third: Point, nights: Nights) -> Bool {
  spec across = straying(first.x, second.x, third.x, nights)
  spec down = straying(first.y, second.y, third.y, nights)
  spec is_steady = across * across + down * down <= (12 * nights.third) * (12 * nights.third)
  claim result == (is_steady and (first != second or first != third))

  if first == second and second == third { return false }

  // These are scaled up by the nights from the first plate to the third, to avoid dividing.
  error_x = (second.x - first.x) * nights.third - (third.x - first.x) * nights.second
  error_y = (second.y - first.y) * nights.third - (third.y - first.y) * nights.second
  allowed = run_tolerance * nights.third
  error_x * error_x + error_y * error_y <= allowed * allowed
}

// Whatever really does move steadily is recognized, however slow it is.
pub proof fn every_track_is_a_run(track: Track) {
  require track.step != Point {}
  claim is_run(
    track.place_on(:first),
    track.place_on(:second),
    track.place_on(:third),
    track.nights,
  )
}
