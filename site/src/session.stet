// This tab's own copy of each hunt that it has played. All the pages in its history share these,
// which outlast a reload, and go when the tab is closed.
import browser
import json
import page
import storage
import ./kept
import ./rules/field { Field }
import ./rules/move { Journal }

const current_key = "speck-hunt"

live saved = storage.slot<Journal?>(current_key, none, area: :session, shows_notice: false)

// This holds a hunt while the tab is on another field.
fn aside_key(field: Field) -> Text { "speck-hunt-aside/{field.code()}" }

// This holds how many moves the tab's hunt had when it was last known to be saved.
fn saved_key(field: Field) -> Text { "speck-hunt-saved/{field.code()}" }

fn read(key: Str) -> Journal? { json.try_decode<Journal>(try Storage.get(:session, key)) }

// The slot's own value won't do, since a page that has been left doesn't hear the later ones.
pub fn current() -> Journal? { read(current_key) }

pub fn find(field: Field) -> Journal? {
  [current(), read(aside_key(field))].filter_map(it => it).first_where(it => it.field == field)
}

pub fn hold(journal: Journal, is_unsaved: Bool) {
  @saved.set(copy journal)
  if is_unsaved { return }
  _ = Storage.set(:session, saved_key(journal.field), "{journal.moves.size}")

  // With no room for this copy, an older one mustn't be left to hide the browser's.
  if @saved.has_failed and current() != journal { drop_current() }
}

pub fn drop_current() { _ = Storage.set(:session, current_key, none) }

// Puts this page and its tab on a hunt, and sets aside the one that the tab was on.
pub fn turn_to(journal: Journal, is_unsaved: Bool) {
  earlier = current()
  _ = Storage.set(:session, aside_key(journal.field), none)
  hold(journal, is_unsaved)
  if earlier is some(left) and left.field != journal.field and not left.moves.is_empty() {
    _ = Storage.set(:session, aside_key(left.field), json.encode(left))
  }
}

// Moves that were saved still count as that once another tab has replaced or ended their hunt.
pub fn is_unsaved(journal: Journal) -> Bool {
  if Storage.get(:session, saved_key(journal.field)) == "{journal.moves.size}" { return false }
  if kept.find(journal.field) is some(found) and found.moves.starts_with(journal.moves) {
    return false
  }

  journal.is_under_way()
}
