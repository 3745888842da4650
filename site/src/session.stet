// This tab's own copy of each hunt that it has played. All the pages in its history share these,
// which outlast a reload, and go when the tab is closed.
import browser
import json
import page
import storage
import ./kept
import ./rules/field { Field }
import ./rules/move { Journal }

const current_key = "speck-hunt"

live saved = storage.slot<Journal?>(current_key, none, area: :session, shows_notice: false)

// This holds a hunt while the tab is on another field.
fn aside_key(field: Field) -> Text { "speck-hunt-aside/{field.code()}" }

// This holds how many moves the tab's hunt had when it was last known to be saved.
fn saved_key(field: Field) -> Text { "speck-hunt-saved/{field.code()}" }

fn read(key: Str) -> Journal? { json.try_decode<Journal>(try Storage.get(:session, key)) }

// The slot's own value won't do, since a page that has been left doesn't hear the later ones.
pub fn current() -> Journal? { read(current_key) }

pub fn find(field: Field) -> Journal? {
  [current(), read(aside_key(field))].filter_map(it => it).first_where(it => it.field == field)
}

pub fn hold(journal: Journal, is_unsaved: Bool) {
  @saved.set(copy journal)
  if is_unsaved { return }
  _ = Storage.set(:session, saved_key(journal.field), "{journal.moves.size}")

  // With no room for this copy, an older one mustn't be left to hide the browser's.
  if @saved.has_failed and current() != journal { drop_current() }
}

pub fn drop_current() { _ = Storage.set(:session, current_key, none) }

// Puts this page and its tab on a hunt, and sets aside the one that the tab was on.
pub fn turn_to(journal: Journal, is_unsaved: Bool) {
  earlier = current()
  _ = Storage.set(:session, aside_key(journal.field), none)
  hold(journal, is_unsaved)
  if earlier is some(left) and left.field != journal.field and not left.moves.is_empty() {
    _ = Storage.set(:session, aside_key(left.field), json.encode(left))
  }

  if page_key() is some(key) { _ = Storage.set(:session, key, journal.field.code()) }
}

// Moves that were saved still count as that once another tab has replaced or ended their hunt.
pub fn is_unsaved(journal: Journal) -> Bool {
  if Storage.get(:session, saved_key(journal.field)) == "{journal.moves.size}" { return false }
  if kept.find(journal.field) is some(found) and found.moves.starts_with(journal.moves) {
    return false
  }

  journal.is_under_way()
}

// The field that this page was left on, if Back, Forward or a reload has loaded it again.
pub fn field_of_page() -> Field? { Field.from_code(try Storage.get(:session, try page_key())) }

// An older browser has no names for the places in a tab's history.
fn page_key() -> Text? {
  if not window.supports("navigation") { return none }
  "speck-page/{(try window.navigation.current_entry).key}"
}

// A page that's reached from another site may get a new process, and Chromium gives each process a
// copy of the tab's storage that never hears of another's writes. So such a page sends a message
// to the ones that the tab has left. That makes the browser discard them, and load them anew.
task discard_stale_pages {
  tab_id = Storage.get(:session, "speck-tab") else page.uuid()
  _ = Storage.set(:session, "speck-tab", tab_id)
  channel = BroadcastChannel("speck-tab/{tab_id}")
  channel.on_message(_ => {})
  if not follows_own_page() { channel.post_message("arrived") }
}

// Whether the tab came here from one of this site's pages, with no other site in between.
fn follows_own_page() -> Bool {
  if not window.supports("navigation") { return false }
  from = window.navigation.activation?.from else return false
  from.index >= 0.0
}
