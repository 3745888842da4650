// The second step's instructions, and what has come of the player's marks.
import icons { Icon }
import ../game
import ../hinting
import ../rules/hint { most_hints }
import ../rules/light { Nature }
import ../rules/plate { Plate, searched }
import ./toolbox { Toolbox }

pub view Searching() {
  live hints_left = most_hints - game.hunt.hints

  <p>
    "Flip through the plates, and watch for a speck that steps along a straight line. "
    "Click it on each plate."
  </p>
  <Toolbox/>
  <ul class="marks" aria-label="Your marks" aria-live="polite">
    for plate in searched { <MarkRow plate={plate}/> }
  </ul>
  <div class="row">
    <button
      class="primary"
      disabled={not game.hunt.is_fully_marked()}
      on.click={game.play(:report)}
    >
      "Report a wanderer"
    </button>
    <button class="ghost" disabled={not game.hunt.can_take_hint()} on.click={hinting.take_hint()}>
      <Icon name={icons.lightbulb}/>
      "Hint ({@hints_left})"
    </button>
  </div>
  if game.hunt.hints > 0 {
    <p class="muted">"On all three plates, it's inside the blue box."</p>
  } else {
    <p class="muted">
      <span class="wide-only">"Tap " <kbd>"Space"</kbd> " to flip. "</span>
      "Search one part of the sky at a time. The more nights between two plates, the longer its step."
    </p>
  }
}

view MarkRow(plate: Plate) {
  <li>
    <b>"{plate.numeral} "</b>
    if game.hunt.mark_on(plate) is not none {
      <span class="marked">"Marked"</span>
    } else if game.hunt.verdict_on(plate) is some(nature) {
      <span class="wrong">{explanation(nature)}</span>
    } else {
      <span class="muted">"Not marked yet"</span>
    }
  </li>
}

table explanation(nature: Nature) -> Str {
  :star        => "That was a star. It stays put."
  :variable(_) => "That was a variable star. It only flickers."
  :dust(_)     => "That was dust. It's on no other plate."
}
