// Steady motion: the wanderer's own, and whatever could be mistaken for it.
import ./plate { Nights, Plate }
import ./point { Point }

// Three specks pass for a wanderer if the middle one is this close to where it ought to be.
pub const run_tolerance = 12

// The wanderer takes the same step every night.
pub data Track { start: Point, step: Point, nights: Nights }

pub fn Track.place_on(self, plate: Plate) -> Point {
  @start.plus(@step.times(@nights.elapsed(plate)))
}

// Whether places on the first three plates look like one object that's moving steadily.
pub fn is_run(first: Point, second: Point, third: Point, nights: Nights) -> Bool {
  if first == second and second == third { return false }

  // Both places are scaled up by the nights from the first plate to the third, to avoid dividing.
  expected = first.times(nights.third - nights.second).plus(third.times(nights.second))
  second.times(nights.third).is_within(run_tolerance * nights.third, expected)
}

// Whatever really does move steadily is recognized, however slow it is.
pub proof fn every_track_is_a_run(track: Track) {
  require track.step != Point {}
  claim is_run(
    track.place_on(:first),
    track.place_on(:second),
    track.place_on(:third),
    track.nights,
  )
}
