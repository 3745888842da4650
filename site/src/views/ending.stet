// What the logbook says once the hunt is over.
import ../game
import ../rules/hunt

pub view Discovery() {
  <p role="status">"There it is on plate IV, just where you said. You've found a new world."</p>
}

pub view Loss() {
  <section class="loss">
    <h3>"This one got away"</h3>
    <p role="status">
      if game.hunt.misses.size == hunt.most_exposures {
        "Dawn came before the telescope found it. "
      }
      "Its path is ringed on all four plates, so flip through them to watch it go."
    </p>
  </section>
}
