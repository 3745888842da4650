// The hunt that's under way.
import router
import ./collection
import ./rules/field { Field, Level, most_fields }
import ./rules/hunt { Hunt }
import ./rules/move { Move }

pub var hunt = Hunt(linked_field() else random_field(:bright))

pub fn play(made: Move) {
  move.apply(edit @hunt, made)
  if made == :expose and @hunt.stage == :discovered { collection.record(@hunt) }
}

fn linked_field() -> Field? { Field.from_code(try router.query("field")) }

fn random_field(level: Level) -> Field { Field { level, number: 1 + Random.below(most_fields) } }
