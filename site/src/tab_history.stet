// The pages in this tab's history, which Back and Forward go between.
import browser
import page
import ./rules/field { Field }

// The field that this page was left on, if Back, Forward or a reload has loaded it again.
pub fn field_of_page() -> Field? { Field.from_code(try Storage.get(:session, try page_key())) }

pub fn set_field_of_page(field: Field) {
  if page_key() is some(key) { _ = Storage.set(:session, key, field.code()) }
}

// An older browser has no names for the places in a tab's history.
fn page_key() -> Text? {
  if not window.supports("navigation") { return none }
  "speck-page/{(try window.navigation.current_entry).key}"
}

// A page that's reached from another site may get a new process, and Chromium gives each process a
// copy of the tab's storage that never hears of another's writes. So such a page sends a message
// to the ones that the tab has left. That makes the browser discard them, and load them anew.
task discard_stale_pages {
  tab_id = Storage.get(:session, "speck-tab") else page.uuid()
  _ = Storage.set(:session, "speck-tab", tab_id)
  channel = BroadcastChannel("speck-tab/{tab_id}")
  channel.on_message(_ => {})
  if not follows_own_page() { channel.post_message("arrived") }
}

// Whether the tab came here from one of this site's pages, with no other site in between.
fn follows_own_page() -> Bool {
  if not window.supports("navigation") { return false }
  from = window.navigation.activation?.from else return false
  from.index >= 0.0
}
