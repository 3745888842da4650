// The controls above and below the eyepiece.
import icons { Icon }
import extra/zoomable/buttons
import ../comparator
import ../game
import ../lens
import ../rules/pace { fastest_pace, slowest_pace }
import ../rules/plate { Plate }
import ../undoing

pub view PlateRack() {
  <div class="rack" role="group" aria-label="Plates">
    for plate in Plate.all { <PlateButton plate={plate}/> }
  </div>
}

view PlateButton(plate: Plate) {
  live night = 1 + game.hunt.sky.wanderer.track.nights.elapsed(plate)

  <button
    class="plain plate"
    aria-label="Plate {plate.numeral}, night {@night}"
    aria-pressed={comparator.shown == plate}
    disabled={not comparator.available.has(plate)}
    on.click={comparator.show(plate)}
  >
    <b>{plate.numeral}</b>
    <span class="night">"Night {@night}"</span>
    if not game.hunt.is_seated(plate) {
      <span class="tag">"loose"</span>
    } else if not comparator.available.has(plate) {
      <Icon name={icons.lock}/>
    } else if game.hunt.mark_on(plate) is not none {
      <Icon name={icons.circle_dot} class="marked"/>
    }
  </button>
}

pub view Toolbar() {
  <div class="toolbar">
    <button class="flip" on.click={comparator.flip()}><Icon name={icons.repeat}/>"Flip"</button>
    <button aria-pressed={comparator.is_blinking} on.click={comparator.toggle_blinking()}>
      <Icon name={if comparator.is_blinking { icons.pause } else { icons.play }}/>
      "Blink"
    </button>
    <button class="undo" disabled={game.undoable is none} on.click={undoing.undo()}>
      <Icon name={icons.undo_2}/>
      "Undo"
    </button>
    <label class="pace">
      <span>"Pace"</span>
      <input
        type="range"
        min={slowest_pace}
        max={fastest_pace}
        value={comparator.pace}
        on.input={comparator.set_pace(value)}
      />
    </label>
    <button
      aria-label="Negative"
      aria-pressed={comparator.is_negative}
      on.click={comparator.toggle_negative()}
    >
      <Icon name={icons.contrast}/>
      <span class="wide-only">"Negative"</span>
    </button>
    <div class="zoom">
      <buttons.Buttons
        can_zoom_in={lens.zoom.scale < lens.strongest}
        can_zoom_out={lens.is_zoomed}
        on.zoom={zoom_by(value)}
      />
    </div>
    <TakenBack/>
  </div>
}

// The zoom's buttons send a factor, or 0 for "Show all".
fn zoom_by(factor: F64) {
  if factor == 0.0 { lens.show_all() } else { lens.magnify(factor) }
}

// The key makes each undo a new line, which is seen and heard even if its words are the same.
view TakenBack() {
  <div class="taken-back" role="status">
    if game.taken_back is some(change) {
      <p key={game.move_count}>"Took back {undoing.describe(change)}."</p>
    }
  </div>
}
