// Which moves Undo can take back, and what each of those did.
import ./hunt { Hunt }
import ./move { Move }
import ./plate { Plate }
import ./sweep { Panel }

pub type Change =
  | nudged(Plate)
  | marked(Plate)
  | unmarked(Plate)
  | suspected(Plate)
  | ruled_out
  | removed_note
  | rubbed_out_notes
  | ticked(Panel)
  | unticked(Panel)
  | cleared_ticks
  | aimed

// This is none for a move that's final. Every kind is named, so a new one has to be decided on.
// The same click makes a mark or a note and removes it, so the hunts tell which it did.
pub fn undoable_change(move: Move, before: Hunt, after: Hunt) -> Change? {
  has_fewer_notes = after.note_count() < before.note_count()
  match move {
    :mark(plate, _) => if after.mark_on(plate) is none { :unmarked(plate) } else { :marked(plate) }
    :suspect(plate, _) => if has_fewer_notes { :removed_note } else { :suspected(plate) }
    :rule_out(_, _) => if has_fewer_notes { :removed_note } else { :ruled_out }
    :rub_out_notes => :rubbed_out_notes
    :tick(panel) => :ticked(panel)
    :untick(panel) => :unticked(panel)
    :clear_ticks => :cleared_ticks
    :aim(_) => :aimed

    // A plate in line stays in line, what has been told can't be untold, and there's no redo.
    :nudge(plate, _) => if after.is_seated(plate) { none } else { :nudged(plate) }
    :report | :take_hint | :expose | :give_up | :undo => none
  }
}
