// What Undo's button and keys do, and what the page says of it.
import ./game
import ./lens
import ./rules/change { Change }

pub fn undo() {
  move = game.undoable else return
  game.play(:undo)
  if move is :tick(panel) { lens.show_panel(panel) }
}

pub fn describe(change: Change) -> Text {
  match change {
    :nudged(plate) => "a nudge of plate {plate.numeral}"
    :marked(plate) => "a mark on {plate.numeral}"
    :unmarked(plate) => "removing the mark on {plate.numeral}"
    :suspected(plate) => "a suspect on {plate.numeral}"
    :ruled_out => "ruling out a speck"
    :removed_note => "removing a note"
    :rubbed_out_notes => "rubbing out the notes"
    :ticked(panel) => "the tick on panel {panel}"
    :unticked(panel) => "unticking panel {panel}"
    :cleared_ticks => "clearing the ticks"
    :aimed => "the last aim"
  }
}
