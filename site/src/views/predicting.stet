// The third step's instructions.
import icons { Icon }
import ../game
import ../rules/hunt { most_exposures }

pub view Predicting() {
  live nights = game.hunt.sky.wanderer.track.nights
  live exposures_left = most_exposures - game.hunt.misses.size

  <p class="pace-note">
    "That's it! It took "
    <b>{@nights.third.with_noun("night", "nights")}</b>
    " to get from I to III. Click where it will be "
    <b>{(@nights.fourth - @nights.third).with_noun("night", "nights")}</b>
    " after III, to aim the telescope."
  </p>
  <p role="status" class={if game.hunt.misses.is_empty() { "muted" } else { "danger" }}>
    if not game.hunt.misses.is_empty() { "It wasn't there. " }
    "You have time for {@exposures_left.with_noun("exposure", "exposures")}."
  </p>
  <button class="primary" disabled={game.hunt.aim is none} on.click={game.play(:expose)}>
    <Icon name={icons.telescope}/>
    "Expose plate IV"
  </button>
}
