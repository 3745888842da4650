// What can be said of a world once it's found.
import random
import ./field { Field }
import ./point { Point }
import ./track { Track }

const arcseconds_per_unit = 2.0

// A far world hardly moves by itself. It seems to because the Earth does, and that shifts something
// one astronomical unit away by this many arcseconds a night.
const nightly_parallax = 3548.0

// In arcseconds a night.
pub type Motion = Int where it >= 1

pub fn motion_of(track: Track) -> Motion {
  (track.step.length() * arcseconds_per_unit).round().to_int_clamped(1, 1000)
}

// How far apart two places on a plate are in the sky.
pub fn arcseconds_between(a: Point, b: Point) -> Int {
  (a.minus(b).length() * arcseconds_per_unit).round().to_int() else panic("a length is finite")
}

// In astronomical units.
pub fn distance(motion: Motion) -> Int {
  (nightly_parallax / F64(motion)).round().to_int_clamped(1, 10_000)
}

// How many of our years it takes to go round the Sun, by Kepler's third law.
pub fn orbit_years(motion: Motion) -> Int {
  units = F64(distance(motion))
  (units * units.sqrt()).round().to_int_clamped(1, 1_000_000)
}

const beginnings: List<Text> = [
  "Al", "Bel", "Cal", "Dor", "Er", "Fen", "Hal", "Is", "Kel", "Lum", "Mar", "Ner", "Or", "Per",
  "Quil", "Sel", "Tal", "Ul", "Ves", "Zeph",
]

const middles: List<Text> = ["a", "e", "i", "o", "ae", "ia", "ori", "eli"]
const endings: List<Text> = ["nthe", "ra", "dne", "ris", "mus", "na", "lys", "thea", "ron", "pe"]

// The name that a world goes by until its finder chooses one.
pub fn suggested_name(field: Field) -> Text {
  var rng = random.stream(field.seed(), 4)
  beginning = beginnings[rng.below(beginnings.size)]
  middle = middles[rng.below(middles.size)]
  "{beginning}{middle}{endings[rng.below(endings.size)]}"
}

// Pluto is about 39 units from the Sun, and takes about 245 years to go round it.
expect distance(91) == 39 and orbit_years(91) == 244

// These are 2.83 and 4.47 before they're rounded.
expect arcseconds_between(Point {}, Point { x: 1, y: 1 }) == 3
expect arcseconds_between(Point {}, Point { x: 2, y: -1 }) == 4
