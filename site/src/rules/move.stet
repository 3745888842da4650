// Everything that a player can do to a hunt, and a journal of what they've done.
import json { Json }
import ./field { Field }
import ./history { History }
import ./hunt { Hunt, too_many_false_alarms }
import ./plate { Plate, searched }
import ./point { Point }
import ./sweep { Panel }

pub type Move =
  | nudge(plate: Plate, step: Point)
  | mark(plate: Plate, near: Point)
  | report
  | take_hint
  | aim(place: Point)
  | expose
  | give_up
  | suspect(plate: Plate, near: Point)
  | rule_out(plate: Plate, near: Point)
  | rub_out_notes
  | tick(Panel)
  | untick(Panel)
  | clear_ticks
  | undo

pub Move is Json

// A hunt has no past of its own, so it takes only these. Its History does the undoing.
pub type ForwardMove = Move where it is not :undo

// A hunt is saved as its moves, so a saved one can't be in any state that play couldn't reach.
// An undo is added like any other move, so a journal only grows, and shows which tab is ahead.
pub data Journal { field: Field, moves: List<Move> = [] }
pub Journal is Json { is_saved = true }

pub fn Journal.replay(self) -> History {
  claim result.hunt.field == @field
  claim identical(result, as_played(History(@field), @moves))

  var history = History(@field)
  for at, move in @moves {
    // The hunt so far is the one that the moves so far would give, with the same way back.
    invariant identical(history, as_played(History(@field), @moves[..at]))

    history.play(move)
  }

  history
}

pub fn Journal.is_under_way(self) -> Bool { not @moves.is_empty() and not @replay().hunt.is_over() }

// What a player has in front of them, once they've made these moves one at a time.
spec fn as_played(start: History, moves: [Move]) -> History {
  last = moves.last() else return start
  as_played(start, moves[..moves.size - 1]).after(last)
}

pub fn after_move(take hunt: Hunt, move: ForwardMove) -> Hunt {
  apply(edit hunt, move)
  hunt
}

pub fn apply(edit hunt: Hunt, move: ForwardMove) {
  // A saved hunt is replayed as the page opens, so a move that panicked would do so at each reload.
  claim never panics except [too_many_false_alarms]

  spec before = old hunt
  claim hunt.field == before.field and identical(hunt.sky, before.sky)
  claim if before.stage is :discovered | :lost { identical(hunt, before) }
  claim if hunt.stage == :discovered and before.stage != :discovered { move == :expose }
  claim if hunt.hints != before.hints { move == :take_hint }
  claim if move == :take_hint and before.can_take_hint() { hunt.hints == before.hints + 1 }
  claim if move == :give_up { hunt.stage is :discovered | :lost }

  // The tools work only during the search, never end it, and cost nothing.
  claim if move is :suspect(_, _)
      | :rule_out(_, _)
      | :rub_out_notes
      | :tick(_)
      | :untick(_)
      | :clear_ticks {
    (before.stage == :searching or identical(hunt, before))
      and hunt.stage == before.stage
      and hunt.rating() == before.rating()
  }

  match move {
    :nudge(plate, step) => hunt.nudge(plate, step)
    :mark(plate, near) => hunt.mark(plate, near)
    :report => hunt.report()
    :take_hint => hunt.take_hint()
    :aim(place) => hunt.aim_at(place)
    :expose => hunt.expose()
    :give_up => hunt.give_up()
    :suspect(plate, near) => hunt.note(plate, near, :suspect(plate))
    :rule_out(plate, near) => hunt.note(plate, near, :ruled_out)
    :rub_out_notes => hunt.rub_out_notes()
    :tick(panel) => hunt.set_tick(panel, true)
    :untick(panel) => hunt.set_tick(panel, false)
    :clear_ticks => hunt.clear_ticks()
    :undo => panic("a ForwardMove is never an undo")  // The first claim proves that it isn't.
  }
}

// Whatever the player has done so far, the right moves still win a hunt that isn't lost. This is
// here for its claim, which rules that refused every move couldn't meet. The page doesn't call it.
pub fn play_perfectly(edit hunt: Hunt) {
  claim hunt.stage == if old hunt.stage == :lost { :lost } else { :discovered }

  line_up(edit hunt)
  point_out(edit hunt)
  apply(edit hunt, :aim(hunt.sky.wanderer.place_on(:fourth)))
  apply(edit hunt, :expose)
}

fn line_up(edit hunt: Hunt) {
  claim hunt.stage == if old hunt.stage == :aligning { :searching } else { old hunt.stage }

  for at, plate in Plate.all {
    invariant hunt.stage == old hunt.stage
      or (old hunt.stage == :aligning and hunt.stage == :searching)
    invariant every done in Plate.all[..at] { hunt.is_seated(done) }
    invariant if at == 4 { hunt.stage != :aligning }

    apply(edit hunt, :nudge(plate, hunt.offset_of(plate).times(-1)))
  }
}

fn point_out(edit hunt: Hunt) {
  claim hunt.stage == if old hunt.stage == :searching { :predicting } else { old hunt.stage }

  for at, plate in searched {
    invariant hunt.stage == old hunt.stage
    invariant if hunt.stage == :searching {
      every done in searched[..at] { hunt.mark_on(done) == some(hunt.sky.wanderer.place_on(done)) }
    }

    place = hunt.sky.wanderer.place_on(plate)
    if hunt.mark_on(plate) != some(place) { apply(edit hunt, :mark(plate, place)) }
  }

  apply(edit hunt, :report)
}
