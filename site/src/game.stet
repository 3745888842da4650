// The hunt that's under way. saving.stet decides which one that is, and where its moves are saved.
import browser
import ./collection
import ./link { forget_link }
import ./rules/change { Change }
import ./rules/field { Field, Level, most_fields }
import ./rules/history { History }
import ./rules/hunt { Hunt }
import ./rules/move { Journal, Move }
import ./saving

var journal = saving.journal_for_page() else Journal { field: random_field(:bright) }
var history: History = @journal.replay()

pub live hunt: Hunt = @history.hunt
pub live undoable: Move? = @history.undoable()
pub live move_count = @journal.moves.size

// How many times another hunt, or a later copy of this one, has taken its place on this page.
pub var openings = 0

// What Undo has just taken back, until the next move.
pub var taken_back: Change? = none

pub fn play(made: Move) {
  last = @history.last_change()

  // A stray click or key mustn't replace the hunt that another tab has kept.
  if not @history.play(made) { return }
  @journal.moves.push(made)
  @taken_back = if made == :undo { last } else { none }
  saving.save_move(@journal, @hunt)
}

// This runs after a reload too, in case the catalog couldn't be saved the first time.
task record_discovery {
  run while @hunt.stage == :discovered

  collection.record(@hunt)
}

pub fn start(level: Level) {
  saving.discard(@journal, @hunt)
  open(saving.kept_copy_first(random_field(level)))
  saving.turn_to(@journal)

  // A link's field would come back at a reload.
  forget_link()
}

fn open(take next: Journal) {
  @journal = next
  @history = @journal.replay()
  @taken_back = none
  @openings += 1
}

task arrive {
  saving.take_over_earlier_hunt()
  saving.turn_to(@journal)
}

task come_back {
  window.on_pagehide(_ => saving.leave_page(@hunt.field))
  window.on_pageshow(event => {
    if not event.persisted { return }
    if saving.journal_since_leaving(@hunt.field) is some(later) { open(later) }
    saving.turn_to(@journal)
  })
}

fn random_field(level: Level) -> Field { Field { level, number: 1 + Random.below(most_fields) } }
