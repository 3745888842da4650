// The hunt that's under way.
import router
import widgets/toasts
import ./collection
import ./rules/field { Field, Level, most_fields }
import ./rules/hunt { Hunt }
import ./rules/move { Move }

pub var hunt = Hunt(linked_field() else random_field(:bright))

pub fn play(made: Move) {
  move.apply(edit @hunt, made)
  if made == :expose and @hunt.stage == :discovered { collection.record(@hunt) }
}

pub fn start(level: Level) {
  @hunt = Hunt(random_field(level))

  // The address may still name the last field, which a reload would bring back.
  router.replace("/")
}

task explain_bad_link {
  if router.query("field") is not none and linked_field() is none {
    toasts.show("That link doesn't name a field, so here's another.", kind: :warning)
  }
}

fn linked_field() -> Field? { Field.from_code(try router.query("field")) }

fn random_field(level: Level) -> Field { Field { level, number: 1 + Random.below(most_fields) } }
