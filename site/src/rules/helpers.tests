import ./field { Field }
import ./hunt { Hunt }
import ./plate { Plate, searched }

pub fn aligned_hunt(field: Field = Field { level: :survey, number: 12 }) -> Hunt {
  var hunt = Hunt(field)
  for plate in searched { hunt.nudge(plate, hunt.offset_of(plate).times(-1)) }
  hunt
}

pub fn mark_wanderer(edit hunt: Hunt, plates: [Plate] = searched) {
  for plate in plates { hunt.mark(plate, hunt.sky.wanderer.place_on(plate)) }
}
