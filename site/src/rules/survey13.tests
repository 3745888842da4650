// The field that most tests play, and the specks that they use in it. The places are written out,
// and not looked up, so that they pin the field.
import ./field { Field }
import ./generator
import ./plate { Plate }
import ./point { Point }

pub const test_field = Field { level: :survey, number: 13 }

// Where the wanderer is on plates I to IV.
pub const true_places: List<Point> = [
  Point { x: 474, y: 268 },
  Point { x: 500, y: 262 },
  Point { x: 552, y: 250 },
  Point { x: 604, y: 238 },
]

pub const variable_star = Point { x: 249, y: 329 }

pub const dust_on_first = Point { x: 778, y: 249 }
pub const dust_on_second = Point { x: 710, y: 311 }
pub const dust_on_third = Point { x: 589, y: 400 }

// These two are on plate I as well.
pub const upper_dust = Point { x: 379, y: 163 }
pub const middle_dust = Point { x: 420, y: 231 }

test "each of survey-13's known specks is what its name says" {
  sky = generator.generate(test_field)
  expect Plate.all.map(plate => sky.wanderer.place_on(plate)) == true_places
  expect sky.lights.any(it => it.place == variable_star and it.nature is :variable(_))
  for (place, plate) in [
    (dust_on_first, Plate.first),
    (dust_on_second, Plate.second),
    (dust_on_third, Plate.third),
    (upper_dust, Plate.first),
    (middle_dust, Plate.first),
  ] {
    expect sky.lights.any(it => it.place == place and it.nature == :dust(plate))
  }
}
