import codec
import sha256 { Sha256 }
import ./field { Field }
import ./hunt { Hunt }
import ./plate { Plate, searched }
import ./point { Point }

pub fn aligned_hunt(field: Field = Field { level: :survey, number: 12 }) -> Hunt {
  var hunt = Hunt(field)
  for plate in searched { hunt.nudge(plate, hunt.offset_of(plate).times(-1)) }
  hunt
}

pub fn mark_wanderer(edit hunt: Hunt, plates: [Plate] = searched) {
  for plate in plates { hunt.mark(plate, hunt.sky.wanderer.place_on(plate)) }
}

pub fn confirmed_hunt(field: Field = Field { level: :survey, number: 12 }) -> Hunt {
  var hunt = aligned_hunt(field)
  mark_wanderer(edit hunt)
  hunt.report()
  hunt
}

// Aims this far to the right of the true place, and exposes the plate.
pub fn expose_beside(edit hunt: Hunt, error: Int) {
  hunt.aim_at(hunt.sky.wanderer.place_on(:fourth).plus(Point { x: error }))
  hunt.expose()
}

// Stands for more lines of text than a test could spell out.
pub type Fingerprint { hash: Sha256 }

pub fn Fingerprint.new() -> Fingerprint { Fingerprint { hash: Sha256() } }
pub fn Fingerprint.add(edit self, line: Str) { @hash.add("{line}\n") }
pub fn Fingerprint.text(self) -> Text { codec.hex(@hash.digest()[..8]) }
