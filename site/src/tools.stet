// How the search's tools are set. None of this is kept with the hunt.
import ./game
import ./rules/move { Move }
import ./rules/plate { Plate }
import ./rules/point { Point }

pub table Pencil | label: Str {
  mark           | "Mark"
  suspect        | "Suspect"
  rule_out       | "Rule out"
}

pub var pencil = Pencil.mark

pub live shown_notes = game.hunt.open_notes()

live is_searching = game.hunt.stage == :searching

pub fn choose_pencil(chosen: Pencil) {
  if @is_searching { @pencil = chosen }
}

pub fn use_pencil(plate: Plate, near: Point) {
  game.play(match @pencil {
    :mark => :mark(plate, near)
    :suspect => :suspect(plate, near)
    :rule_out => :rule_out(plate, near)
  })
}

task put_away {
  restart on game.hunt.field, game.hunt.stage

  @pencil = :mark
}
