// Finds room beside each ring for its plate's numeral. Sizes are in plate units.
import ../rules/exposure
import ../rules/hunt { Hunt }
import ../rules/plate { Plate }
import ../rules/point { Point }
import ./ink { mark_radius }

pub data Ring { plate: Plate, center: Point }

// The bright part of an image, which has to be left bare.
pub data Speck { center: Point, radius: F64 }

// `pixel` is the size of one of the screen's pixels.
pub fn specks_on(hunt: Hunt, plates: [Plate], pixel: F64) -> List<Speck> {
  conditions = exposure.exposures(hunt.field)
  images = plates.flat_map(plate => exposure.images(hunt.sky, plate, conditions[Int(plate)]))

  // The whole of a large star's core would take its own ring with it.
  images.map(image => Speck {
    center: image.place,
    radius: 0.45 * F64(min(image.radius, mark_radius)) + 0.6 * pixel,
  })
}

// A numeral's ink stays within `across` and `down` of its center.
pub data Numeral { center: Point, across: F64, down: F64 }

// These two are in the screen's pixels.
const half_height = 6.0

table half_width(plate: Plate) -> F64 {
  :first            => 3.0
  :second           => 6.0
  :third or :fourth => 9.0
}

// There's a numeral for each ring, in order.
pub fn place(rings: [Ring], _specks: [Speck], side: Point, pixel: F64) -> List<Numeral> {
  distance = (F64(mark_radius) + 12.0 * pixel) / side.length()
  step = Point.nearest(F64(side.x) * distance, F64(side.y) * distance)
  rings.map(ring => Numeral {
    center: if ring.center.y < 40 { ring.center.minus(step) } else { ring.center.plus(step) },
    across: half_width(ring.plate) * pixel,
    down: half_height * pixel,
  })
}
