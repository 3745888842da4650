// A hunt, and the way back through the moves that Undo can take back.
import ./change { Change, undoable_change }
import ./field { Field }
import ./hunt { Hunt, too_many_false_alarms }
import ./move { Move, after_move }
import ./plate { Plate }

data Step { move: Move, change: Change, before: Hunt }

pub type History { pub readonly hunt: Hunt, steps: List<Step> = [] }
  // However far back Undo goes, it gives back no slip, and loses nothing that has been achieved.
  claim every step in @steps { stand_alike(step.before, @hunt) }
  claim if @hunt.stage is :discovered | :lost { @steps.is_empty() }

spec fn stand_alike(a: Hunt, b: Hunt) -> Bool {
  a.field == b.field
    and identical(a.sky, b.sky)
    and a.stage == b.stage
    and a.hints == b.hints
    and a.false_alarms == b.false_alarms
    and a.misses == b.misses
    and every plate: Plate { a.is_seated(plate) == b.is_seated(plate) }
}

pub fn History.new(field: Field) -> History {
  claim identical(result.hunt, Hunt(field)) and result.undoable() is none

  History { hunt: Hunt(field) }
}

// The move that Undo would take back.
pub fn History.undoable(self) -> Move? { @steps.last()?.move }

// What that move did.
pub fn History.last_change(self) -> Change? { @steps.last()?.change }

// The page changes a hunt only through this. It returns false if the move changed nothing.
pub fn History.play(edit self, move: Move) -> ignorable Bool {
  claim never panics except [too_many_false_alarms]
  claim @hunt.field == old @hunt.field
  claim result or identical(self, old self)
  claim if move == :undo {
    result == (old @undoable() is not none) and stand_alike(@hunt, old @hunt)
  } else {
    @hunt == after_move(old @hunt, move) and result == (@hunt != old @hunt)
  }

  // Undo stops at a move just when taking it back would give back a slip or lose an achievement.
  claim if move != :undo and result {
    @undoable() == if stand_alike(@hunt, old @hunt) { some(move) } else { none }
  }

  if move == :undo {
    step = @steps.pop() else return false
    @hunt = step.before
    return true
  }

  next = after_move(@hunt, move)
  if next == @hunt { return false }
  before = replace(edit @hunt, next)
  match undoable_change(move, before, @hunt) {
    some(change) => @steps.push(Step { move, change, before })
    none => @steps.clear()
  }

  true
}

// This is `play` in a form that claims can use.
pub fn History.after(take self, move: Move) -> History {
  @play(move)
  self
}

// Undo puts back everything, the way back included, so the next one takes back the move before.
pub proof fn undo_puts_everything_back(history: History, move: Move) {
  spec moved = history.after(move)

  require moved.hunt != history.hunt
  require move is not :undo | :report | :take_hint | :expose | :give_up
  require if move is :nudge(plate, _) { not moved.hunt.is_seated(plate) }

  claim identical(moved.after(:undo), history)
}
