// Everything that a player can do to a hunt.
import ./hunt { Hunt }
import ./plate { Plate }
import ./point { Point }

pub type Move =
  | nudge(plate: Plate, step: Point)
  | mark(plate: Plate, near: Point)
  | report
  | take_hint
  | aim(place: Point)
  | expose
  | give_up

pub fn apply(edit hunt: Hunt, move: Move) {
  match move {
    :nudge(plate, step) => hunt.nudge(plate, step)
    :mark(plate, near) => hunt.mark(plate, near)
    :report => hunt.report()
    :take_hint => hunt.take_hint()
    :aim(place) => hunt.aim_at(place)
    :expose => hunt.expose()
    :give_up => hunt.give_up()
  }
}
