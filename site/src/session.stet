// What this tab remembers of its hunts. That outlasts a reload, and goes when the tab is closed.
import ./kept
import ./rules/field { Field }
import ./rules/move { Journal }

// This holds how many moves the tab's hunt had when it was last known to be saved.
fn saved_key(field: Field) -> Text { "speck-hunt-saved/{field.code()}" }

pub fn note_saved(journal: Journal) {
  _ = Storage.set(:session, saved_key(journal.field), "{journal.moves.size}")
}

// Moves that were saved still count as that once another tab has replaced or ended their hunt.
pub fn is_unsaved(journal: Journal) -> Bool {
  if Storage.get(:session, saved_key(journal.field)) == "{journal.moves.size}" { return false }
  if kept.find(journal.field) is some(found) and found.moves.starts_with(journal.moves) {
    return false
  }

  journal.is_under_way()
}
