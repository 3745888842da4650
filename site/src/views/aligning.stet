// The first step's instructions.
import icons { Icon }
import ../comparator
import ../game
import ../rules/direction { Direction }

// How far a button moves the plate.
const nudge_distance = 3

pub view Aligning() {
  live numeral = comparator.shown.numeral

  <p role="status">
    if comparator.is_loose {
      "Drag plate {@numeral} until its "
      <b class="amber">"amber"</b>
      " stars lie on their "
      <b class="blue">"blue"</b>
      " twins from plate I. Let go when they merge, and it clicks into place."
    } else if game.hunt.next_loose_plate() is some(loose) {
      "Plate {@numeral} is in place. Plate {loose.numeral} still needs lining up."
    }
  </p>
  <div class="pad" role="group" aria-label="Fine adjustment">
    <NudgeButton direction={:left}><Icon name={icons.arrow_left}/></NudgeButton>
    <NudgeButton direction={:up}><Icon name={icons.arrow_up}/></NudgeButton>
    <NudgeButton direction={:down}><Icon name={icons.arrow_down}/></NudgeButton>
    <NudgeButton direction={:right}><Icon name={icons.arrow_right}/></NudgeButton>
  </div>
}

view NudgeButton(direction: Direction, children: view()) {
  <button
    class="icon nudge-{direction.name}"
    aria-label="Nudge {direction.name}"
    disabled={not comparator.is_loose}
    on.click={comparator.nudge(comparator.shown, direction.step(nudge_distance))}
  >
    children()
  </button>
}
