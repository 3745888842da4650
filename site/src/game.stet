// The hunt that's under way.
import router
import storage
import widgets/toasts
import ./collection
import ./rules/field { Field, Level, most_fields }
import ./rules/hunt { Hunt }
import ./rules/move { Journal, Move, after_move }

// Each tab has a hunt of its own, which outlasts a reload.
live saved = storage.slot<Journal?>("speck-hunt", none, area: :session, shows_notice: false)

var journal = opening_journal(@saved.value)
pub var hunt: Hunt = @journal.replay()

fn opening_journal(earlier: Journal?) -> Journal {
  field = linked_field() else earlier?.field else random_field(:bright)
  if earlier is some(same) and same.field == field { same } else { Journal { field } }
}

task save {
  restart on @journal

  @saved.set(@journal)
}

pub fn play(made: Move) {
  @journal.moves.push(made)
  @hunt = after_move(@hunt, made)
}

// This runs after a reload too, in case the catalog couldn't be saved the first time.
task record_discovery {
  run while @hunt.stage == :discovered

  collection.record(@hunt)
}

pub fn start(level: Level) {
  @journal = Journal { field: random_field(level) }
  @hunt = @journal.replay()

  // A link's field would come back at a reload, so this empties the query and keeps the path.
  if router.query("field") is not none { router.replace("?") }
}

task explain_bad_link {
  if router.query("field") is not none and linked_field() is none {
    toasts.show("That link doesn't name a field, so here's another.", kind: :warning)
  }
}

fn linked_field() -> Field? { Field.from_code(try router.query("field")) }

fn random_field(level: Level) -> Field { Field { level, number: 1 + Random.below(most_fields) } }
