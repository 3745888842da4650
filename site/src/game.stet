// The hunt that's under way.
import browser
import storage
import ./collection
import ./kept
import ./link { forget_link, linked_field }
import ./rules/field { Field, Level, most_fields }
import ./rules/history { History }
import ./rules/hunt { Hunt }
import ./rules/move { Journal, Move }
import ./session
import ./tab_history

var journal = opening_journal()
var history: History = @journal.replay()

pub live hunt: Hunt = @history.hunt
pub live undoable: Move? = @history.undoable()
pub live move_count = @journal.moves.size

// How many times another hunt, or a later copy of this one, has taken its place on this page.
pub var openings = 0

// Whether the hunt has moves that the browser failed to keep.
pub var is_unsaved = false

// What Undo has just taken back, until the next move.
pub var taken_back: Move? = none

fn opening_journal() -> Journal {
  (earlier, revisited) = (session.current(), tab_history.field_of_page())
  field = linked_field()
    else revisited
    else return earlier else kept.played_last() else Journal { field: random_field(:bright) }
  if revisited == field or earlier?.field == field {
    own_journal(field)
  } else {
    journal_for(field)
  }
}

// The hunt as this tab last had it, whatever other tabs have done.
fn own_journal(field: Field) -> Journal {
  session.find(field) else kept.find(field) else Journal { field }
}

// The hunt that the browser keeps, unless this tab has later moves that couldn't be saved.
fn journal_for(field: Field) -> Journal {
  if session.find(field) is some(own) and session.is_unsaved(own) { return own }
  kept.find(field) else Journal { field }
}

// Earlier versions saved a hunt only in its tab, so the browser takes that one over, once.
live is_taken_over =
  storage.slot("speck-hunt-taken-over", false, area: :session, shows_notice: false)

fn take_over() {
  if @is_taken_over.value { return }
  if session.current() is some(older) and older.is_under_way() and kept.find(older.field) is none {
    if not kept.keep(older) { return }
  }

  @is_taken_over.set(true)
}

task arrive {
  take_over()
  turn_tab_here()
}

fn turn_tab_here() {
  @is_unsaved = session.is_unsaved(@journal)
  session.turn_to(@journal, @is_unsaved)
  tab_history.set_field_of_page(@journal.field)
}

fn open(take next: Journal) {
  @journal = next
  @history = @journal.replay()
  @taken_back = none
  @openings += 1
}

// What storage had when this page was left. The page has more if storage was full or refused.
var stored_when_left: Journal? = none

// Back and Forward can bring this page back as it was left, though its tab has played on.
task follow_history {
  window.on_pagehide(_ => @stored_when_left = own_journal(@hunt.field))
  window.on_pageshow(event => {
    if not event.persisted { return }
    stored = own_journal(@hunt.field)
    if @stored_when_left != stored { open(stored) }
    turn_tab_here()
  })
}

pub fn play(made: Move) {
  last = @history.undoable()

  // A stray click or key mustn't replace the hunt that another tab has kept.
  if not @history.play(made) { return }
  @journal.moves.push(made)
  @taken_back = if made == :undo { last } else { none }
  if @hunt.is_over() {
    kept.drop(@hunt.field)
    @is_unsaved = false
  } else {
    @is_unsaved = not kept.keep(@journal)
  }

  session.hold(@journal, @is_unsaved)
}

// This runs after a reload too, in case the catalog couldn't be saved the first time.
task record_discovery {
  run while @hunt.stage == :discovered

  collection.record(@hunt)
}

pub fn start(level: Level) {
  if is_own_hunt_kept() { kept.drop(@hunt.field) }
  session.drop_current()
  open(journal_for(random_field(level)))
  turn_tab_here()

  // A link's field would come back at a reload.
  forget_link()
}

// Another tab may have moved in this field since, or begun it again.
fn is_own_hunt_kept() -> Bool {
  found = kept.find(@hunt.field) else return false
  not @hunt.is_over() and @journal.moves.starts_with(found.moves)
}

fn random_field(level: Level) -> Field { Field { level, number: 1 + Random.below(most_fields) } }
