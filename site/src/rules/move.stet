// Everything that a player can do to a hunt, and a journal of what they've done.
import json { Json }
import ./field { Field }
import ./hunt { Hunt }
import ./plate { Plate }
import ./point { Point }

pub type Move =
  | nudge(plate: Plate, step: Point)
  | mark(plate: Plate, near: Point)
  | report
  | take_hint
  | aim(place: Point)
  | expose
  | give_up

pub Move is Json

// A hunt is saved as its moves, so a saved one can't be in any state that play couldn't reach.
pub data Journal { field: Field, moves: List<Move> = [] }
pub Journal is Json

pub fn Journal.replay(self) -> Hunt {
  var hunt = Hunt(@field)
  for move in @moves { apply(edit hunt, move) }
  hunt
}

pub fn apply(edit hunt: Hunt, move: Move) {
  match move {
    :nudge(plate, step) => hunt.nudge(plate, step)
    :mark(plate, near) => hunt.mark(plate, near)
    :report => hunt.report()
    :take_hint => hunt.take_hint()
    :aim(place) => hunt.aim_at(place)
    :expose => hunt.expose()
    :give_up => hunt.give_up()
  }
}
