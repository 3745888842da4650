// What Undo's button and keys do.
import ./game
import ./lens

pub fn undo() {
  move = game.undoable else return
  game.play(:undo)
  if move is :tick(panel) { lens.show_panel(panel) }
}
