// What Undo's button and keys do, and what the page says of it.
import ./game
import ./lens
import ./rules/hunt { Hunt }
import ./rules/move { Move }
import ./rules/pencil { Note }
import ./rules/plate { Plate }
import ./rules/point { Point }

pub fn undo() {
  move = game.undoable else return
  game.play(:undo)
  if move is :tick(panel) { lens.show_panel(panel) }
}

// The same click makes a mark or a note and removes it, so the words depend on the hunt before it.
pub fn describe(move: Move, before: Hunt) -> Text {
  note = match move {
    :suspect(plate, near) | :rule_out(plate, near) => note_near(before, plate, near)
    else => none
  }

  match move {
    :nudge(plate, _) => "a nudge of plate {plate.numeral}"
    :mark(plate, near) if before.mark_on(plate) == before.speck_near(plate, near) => {
      "removing the mark on {plate.numeral}"
    }
    :mark(plate, _) => "a mark on {plate.numeral}"
    :suspect(_, _) if note is some(:suspect(_)) => "removing a note"
    :suspect(plate, _) => "a suspect on {plate.numeral}"
    :rule_out(_, _) if note is some(:ruled_out) => "removing a note"
    :rule_out(_, _) => "ruling out a speck"
    :rub_out_notes => "rubbing out the notes"
    :tick(panel) => "the tick on panel {panel}"
    :untick(panel) => "unticking panel {panel}"
    :clear_ticks => "clearing the ticks"
    :aim(_) => "the last aim"
    :report | :take_hint | :expose | :give_up | :undo => panic("that can't be taken back")
  }
}

fn note_near(hunt: Hunt, plate: Plate, near: Point) -> Note? {
  hunt.open_notes().get(try hunt.speck_near(plate, near))
}
