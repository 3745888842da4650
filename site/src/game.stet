// The hunt that's under way.
import router
import storage
import widgets/toasts
import ./collection
import ./kept
import ./rules/field { Field, Level, most_fields }
import ./rules/history { History }
import ./rules/hunt { Hunt }
import ./rules/move { Journal, Move }
import ./session

// Each tab has a hunt of its own, which outlasts a reload.
live saved = storage.slot<Journal?>("speck-hunt", none, area: :session, shows_notice: false)

var journal = opening_journal(@saved.value)
var history: History = @journal.replay()

pub live hunt: Hunt = @history.hunt
pub live undoable: Move? = @history.undoable()
pub live move_count = @journal.moves.size

// Whether the hunt has moves that the browser failed to keep.
pub var is_unsaved = false

// What Undo has just taken back, until the next move.
pub var taken_back: Move? = none

fn opening_journal(earlier: Journal?) -> Journal {
  field = linked_field()
    else return earlier else kept.played_last() else Journal { field: random_field(:bright) }
  if earlier is some(same) and same.field == field { same } else { journal_for(field) }
}

fn journal_for(field: Field) -> Journal { kept.find(field) else Journal { field } }

// Earlier versions saved a hunt only in its tab, so the browser takes that one over, once.
live is_taken_over =
  storage.slot("speck-hunt-taken-over", false, area: :session, shows_notice: false)

var inherited: Journal? = if @is_taken_over.value { none } else { @saved.value }

fn take_over() {
  if @inherited is some(older) and older.is_under_way() and kept.find(older.field) is none {
    if not kept.keep(older) { return }
  }

  @is_taken_over.set(true)
}

task arrive {
  take_over()
  remember(is_unsaved: session.is_unsaved(@journal))
}

fn remember(is_unsaved: Bool = false) {
  @is_unsaved = is_unsaved
  @saved.set(@journal)
  if not is_unsaved { session.note_saved(@journal) }
}

pub fn play(made: Move) {
  last = @history.undoable()

  // A stray click or key mustn't replace the hunt that another tab has kept.
  if not @history.play(made) { return }
  @journal.moves.push(made)
  @taken_back = if made == :undo { last } else { none }
  if @hunt.is_over() {
    kept.drop(@hunt.field)
    remember()
  } else {
    remember(is_unsaved: not kept.keep(@journal))
  }
}

// This runs after a reload too, in case the catalog couldn't be saved the first time.
task record_discovery {
  run while @hunt.stage == :discovered

  collection.record(@hunt)
}

pub fn start(level: Level) {
  if is_own_hunt_kept() { kept.drop(@hunt.field) }
  @journal = journal_for(random_field(level))
  @history = @journal.replay()
  @taken_back = none
  remember()

  // A link's field would come back at a reload, so this empties the query and keeps the path.
  if router.query("field") is not none { router.replace("?") }
}

// Another tab may have moved in this field since, or begun it again.
fn is_own_hunt_kept() -> Bool {
  found = kept.find(@hunt.field) else return false
  not @hunt.is_over() and @journal.moves.starts_with(found.moves)
}

task explain_bad_link {
  if router.query("field") is not none and linked_field() is none {
    toasts.show("That link doesn't name a field, so here's another.", kind: :warning)
  }
}

fn linked_field() -> Field? { Field.from_code(try router.query("field")) }

fn random_field(level: Level) -> Field { Field { level, number: 1 + Random.below(most_fields) } }
