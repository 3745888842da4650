// Where a hunt is saved, and which copy of it opens when.
//
// Each move is saved in two copies. The kept copy is the browser's, so other tabs share it and it
// outlasts this one, but it's dropped when the hunt ends. The tab's copy outlasts a reload and the
// hunt's end, and goes when the tab is closed. All the pages in the tab's history share it.
import json
import page { StorageArea }
import storage
import ./link { linked_field }
import ./rules/field { Field }
import ./rules/hunt { Hunt }
import ./rules/move { Journal }
import ./tab_history

// What's stored where. The catalog's keys are in collection.stet, and each page's are in
// tab_history.stet.

// In :local, each field's kept copy. It has a key of its own, so that neither a damaged one nor
// another tab's save can cost the others.
const kept_prefix = "speck-hunt/"

fn kept_key(field: Field) -> Text { "{kept_prefix}{field.code()}" }

// In :local, those fields' codes, with the one that was played last in front.
const order_key = "speck-hunt-order"

// In :session, the tab's copy of the hunt that it's on.
const current_key = "speck-hunt"

// In :session, the tab's copy of a hunt that it has left for another field.
fn aside_key(field: Field) -> Text { "speck-hunt-aside/{field.code()}" }

// In :session, how many moves the tab's copy had when they were last known to be kept.
fn kept_count_key(field: Field) -> Text { "speck-hunt-saved/{field.code()}" }

// In :session, whether the tab has been checked for a hunt that an earlier version left in it.
live is_taken_over =
  storage.slot("speck-hunt-taken-over", false, area: :session, shows_notice: false)

// Which copy opens when. A field that has no copy to open starts afresh.

// A page that loads is on its link's field, or else on the one that it was left on. If it has
// neither, it's on the tab's hunt, or else on the kept one that was played last, if there is one.
pub fn journal_for_page() -> Journal? {
  (current, revisited) = (current_copy(), tab_history.field_of_page())
  field = linked_field() else revisited else return current else last_kept_copy()
  is_coming_back = revisited == field or current?.field == field
  if is_coming_back { tab_copy_first(field) } else { kept_copy_first(field) }
}

// A tab that comes back to a hunt shows it as it last had it, whatever other tabs have done.
fn tab_copy_first(field: Field) -> Journal {
  tab_copy(field) else kept_copy(field) else Journal { field }
}

// A tab that goes to another field, by a link or by New plates, takes up whichever tab moved there
// last. But moves of its own that couldn't be kept are never passed over.
pub fn kept_copy_first(field: Field) -> Journal {
  if tab_copy(field) is some(own) and is_only_in_tab(own) { return own }
  kept_copy(field) else Journal { field }
}

// Back and Forward can bring a page back as it was left, though its tab has played on. This is
// what storage had when the page was left. The page has more if storage was full or refused.
var stored_when_left: Journal? = none

pub fn leave_page(field: Field) { @stored_when_left = tab_copy_first(field) }

// This is none if storage hasn't changed, in which case the page's own hunt stands.
pub fn journal_since_leaving(field: Field) -> Journal? {
  stored = tab_copy_first(field)
  if @stored_when_left == stored { none } else { stored }
}

// What's saved when.

// Whether the page's hunt has moves that the browser failed to keep.
pub var has_unsaved_moves = false

// `hunt` is what the journal's moves have led to.
pub fn save_move(journal: Journal, hunt: Hunt) {
  if hunt.is_over() {
    drop_kept_copy(hunt.field)
    @has_unsaved_moves = false
  } else {
    @has_unsaved_moves = not write_kept_copy(journal)
  }

  write_current_copy(journal)
}

// Puts this page and its tab on a hunt, and sets aside the one that the tab was on.
pub fn turn_to(journal: Journal) {
  @has_unsaved_moves = is_only_in_tab(journal)
  earlier = current_copy()
  _ = Storage.set(:session, aside_key(journal.field), none)
  write_current_copy(journal)
  if earlier is some(left) and left.field != journal.field and not left.moves.is_empty() {
    _ = Storage.set(:session, aside_key(left.field), json.encode(left))
  }

  tab_history.set_field_of_page(journal.field)
}

// New plates drop both copies. But the kept one is another tab's if that has moved in this field
// since, or begun it again, and then it stays.
pub fn discard(journal: Journal, hunt: Hunt) {
  is_kept_copy_own = not hunt.is_over()
    and kept_copy(hunt.field) is some(kept)
    and journal.moves.starts_with(kept.moves)
  if is_kept_copy_own { drop_kept_copy(hunt.field) }
  drop_current_copy()
}

// Earlier versions saved a hunt only in its tab, so the browser takes that one over, once.
pub fn take_over_earlier_hunt() {
  if @is_taken_over.value { return }
  if current_copy() is some(older) and older.is_under_way() and kept_copy(older.field) is none {
    if not write_kept_copy(older) { return }
  }

  @is_taken_over.set(true)
}

// Whether a hunt that's being opened has moves that were never kept. Those that were still count
// as saved once another tab has replaced or ended their hunt, which is what the count is for.
fn is_only_in_tab(journal: Journal) -> Bool {
  if Storage.get(:session, kept_count_key(journal.field)) == "{journal.moves.size}" { return false }
  if kept_copy(journal.field) is some(kept) and kept.moves.starts_with(journal.moves) {
    return false
  }

  journal.is_under_way()
}

// Reading and writing the tab's copies. They're read from storage each time, and not through a
// slot, since a page that has been left doesn't hear what later pages write.

fn tab_copy(field: Field) -> Journal? {
  copies = [current_copy(), read_journal(:session, aside_key(field))]
  copies.filter_map(it => it).first_where(it => it.field == field)
}

fn current_copy() -> Journal? { read_journal(:session, current_key) }

fn write_current_copy(journal: Journal) {
  is_written = Storage.set(:session, current_key, json.encode(journal))
  if @has_unsaved_moves { return }
  _ = Storage.set(:session, kept_count_key(journal.field), "{journal.moves.size}")

  // With no room for this copy, an older one mustn't be left to hide the kept one.
  if not is_written and current_copy() != journal { drop_current_copy() }
}

fn drop_current_copy() { _ = Storage.set(:session, current_key, none) }

// Reading and writing the kept copies.

fn kept_copy(field: Field) -> Journal? {
  journal = try read_journal(:local, kept_key(field))
  if journal.field == field and journal.is_under_way() { journal } else { none }
}

fn last_kept_copy() -> Journal? {
  // A hunt is still found if the order has been damaged, or couldn't be saved.
  stored: List<Text> =
    Storage.keys(:local).filter_map(key => key.strip_prefix(kept_prefix).map(it => "{it}"))
  for code in order() + stored {
    if Field.from_code(code) is some(field) and kept_copy(field) is some(journal) { return journal }
  }

  none
}

// Returns false if it couldn't be saved, which leaves what was kept before.
fn write_kept_copy(journal: Journal) -> Bool {
  if not Storage.set(:local, kept_key(journal.field), json.encode(journal)) { return false }
  set_order([journal.field.code()] + order_without(journal.field))
  true
}

fn drop_kept_copy(field: Field) {
  _ = Storage.set(:local, kept_key(field), none)
  set_order(order_without(field))
}

fn order() -> List<Text> {
  saved = Storage.get(:local, order_key) else return []
  saved.words().list().map(code => "{code}")
}

fn order_without(field: Field) -> List<Text> { order().filter(code => code != field.code()) }

fn set_order(codes: [Text]) { _ = Storage.set(:local, order_key, codes.join(" ")) }

fn read_journal(area: StorageArea, key: Str) -> Journal? {
  json.try_decode<Journal>(try Storage.get(area, key))
}
