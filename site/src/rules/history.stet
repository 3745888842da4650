// A hunt, and the way back through the moves that Undo can take back.
import ./field { Field }
import ./hunt { Hunt }
import ./move { Move, after_move }
import ./plate { Plate }

data Step { move: Move, before: Hunt }

pub type History { pub readonly hunt: Hunt, steps: List<Step> = [] }

pub fn History.new(field: Field) -> History { History { hunt: Hunt(field) } }

// The move that Undo would take back.
pub fn History.undoable(self) -> Move? { @steps.last()?.move }

// The page changes a hunt only through this. It returns false if the move changed nothing.
pub fn History.play(edit self, move: Move) -> ignorable Bool {
  if move == :undo {
    step = @steps.pop() else return false
    @hunt = step.before
    return true
  }

  next = after_move(@hunt, move)
  if next == @hunt { return false }
  before = replace(edit @hunt, next)
  if is_final(move, @hunt) { @steps.clear() } else { @steps.push(Step { move, before }) }
  true
}

pub fn History.after(take self, move: Move) -> History {
  @play(move)
  self
}

// What the player has been told can't be untold, and a plate that's in line stays in line.
fn is_final(move: Move, after: Hunt) -> Bool {
  match move {
    :report | :take_hint | :expose | :give_up => true
    :nudge(plate, _) => after.is_seated(plate)
    else => false
  }
}
