// The instrument's own settings: which plate is in the eyepiece, and how it's shown.
import ./game
import ./rules/pace { Pace, fastest_pace, pause, slowest_pace }
import ./rules/plate { Plate, searched }
import ./rules/point { Point }

pub var shown = first_to_align()

pub live is_loose = not game.hunt.is_seated(@shown)

pub var is_blinking = false

// Real plates were negatives, and some people find dark specks on pale glass easier to follow.
pub var is_negative = false

pub var pace: Pace = 4

// The fourth plate stays sealed until the hunt is over.
pub live available: List<Plate> = if game.hunt.is_over() { Plate.all } else { searched }

tested claim if @shown == :fourth or @available.has(:fourth) {
  game.hunt.stage is :discovered | :lost
}

pub fn show(plate: Plate) {
  if not @available.has(plate) { return }
  @is_blinking = false
  @shown = plate
}

pub fn flip() { show(next_plate()) }

fn next_plate() -> Plate { @available[(Int(@shown) + 1) % @available.size] }

pub fn toggle_blinking() { @is_blinking = not @is_blinking }

pub fn toggle_negative() { @is_negative = not @is_negative }

pub fn set_pace(flips: Int) { @pace = flips.clamp(slowest_pace, fastest_pace) }

task blink {
  run while @is_blinking

  loop {
    await sleep(pause(@pace))
    @shown = next_plate()
  }
}

// Once they're all in line, it's the first plate.
fn first_to_align() -> Plate { game.hunt.next_loose_plate() else :first }

pub fn nudge(plate: Plate, step: Point) {
  if game.hunt.is_seated(plate) { return }
  @is_blinking = false
  game.play(:nudge(plate, step))
  if game.hunt.is_seated(plate) { move_on_from(plate) }
}

// The pause lets the player see the doubled stars become one.
action move_on_from(plate: Plate) {
  restart if running

  await sleep(700ms)

  // If Blink has been started meanwhile, this would be a flip on top of its own.
  if @shown == plate and not @is_blinking { @shown = first_to_align() }
}

// Each stage begins with the plate that it's about.
task follow_hunt {
  restart on game.openings, game.hunt.stage

  match game.hunt.stage {
    :aligning => show(first_to_align())
    :searching => if not @available.has(@shown) { show(:first) }
    :predicting => show(:third)
    :discovered | :lost => show(:fourth)
  }
}
