// What the pointer and the arrow keys do in the eyepiece.
import extra/gestures { Motion }
import ./comparator
import ./game
import ./lens
import ./rules/plate { Plate, width }
import ./rules/point { Point }
import ./tools

// A drag changes the hunt only when it's let go, so one that's interrupted leaves no trace.
// `grip` is the place that was pressed, and `step` is how far from it that pointer now is.
data Drag { plate: Plate, pointer: Int, grip: Point, step: Point = Point {} }

var pointers = gestures.Pointers()
var drag: Drag? = none

// The plate that was in view at the press, which may have blinked away by the time it's let go.
var pressed_plate = Plate.first

pub var cursor: Point? = none

// Whether the keys moved the cursor last, in which case it has to be drawn.
pub var is_steering = false

// Where the plate in the eyepiece lies, counting a drag that's under way.
pub live offset = match @drag {
  some(held) if held.plate == comparator.shown => game.hunt.offset_after(held.plate, held.step)
  else => game.hunt.offset_of(comparator.shown)
}

pub fn press(event: PointerEvent) {
  if event.button != 0 { return }
  @pointers.press(event)
  @pressed_plate = comparator.shown
  @drag = none
  if @pointers.count() == 1 and comparator.is_loose {
    comparator.show(comparator.shown)
    @drag = Drag { plate: comparator.shown, pointer: event.id, grip: place_under(event) }
  }
}

pub fn move(event: PointerEvent) {
  @is_steering = false
  @cursor = if event.touch { none } else { place_under(event) }
  motion = @pointers.move(event)
  if edit @drag is some(held) {
    // There's no motion while a press may still be a tap, and on a phone that's the whole drag.
    if event.id == held.pointer { held.step = place_under(event).minus(held.grip) }
  } else if motion is some(gesture) {
    lens.follow(in_plate_units(gesture, event))
  }
}

// Until the view is zoomed in, a plain turn of the wheel is left to scroll the page.
pub fn turn_wheel(event: PointerEvent) {
  if not (lens.is_zoomed or event.ctrl or event.meta) { return }
  event.prevent_default()
  lens.follow(in_plate_units(gestures.wheel(event), event))
}

pub fn lift(event: PointerEvent) {
  is_tap = @pointers.lift(event)
  if @drag.take() is some(held) {
    comparator.nudge(held.plate, held.step)
  } else if is_tap {
    choose(@pressed_plate, place_under(event))
  }
}

// The blinking stops, so that the player can see what they chose.
fn choose(pressed: Plate, place: Point) {
  comparator.show(pressed)
  if game.hunt.stage == :predicting {
    game.play(:aim(place))
  } else {
    tools.use_pencil(pressed, place)
  }
}

pub fn leave() { @cursor = none }

pub fn cancel(event: PointerEvent) {
  @pointers.cancel(event)
  @drag = none
}

// While the eyepiece is off the page, it can't hear a pointer lift.
pub fn forget_pointers() {
  @pointers = gestures.Pointers()
  @drag = none
}

// The arrow keys move the loose plate, then the cursor, then the telescope, or else the view.
pub fn steer(step: Point) {
  match game.hunt.stage {
    :aligning if comparator.is_loose => comparator.nudge(comparator.shown, step)
    :searching => {
      place = plate.nearest_inside((@cursor else lens.center()).plus(step))
      @cursor = place
      @is_steering = true
      lens.pan_after(place)
    }
    :predicting => {
      from = game.hunt.aim else game.hunt.sky.wanderer.place_on(:third)
      place = plate.nearest_inside(from.plus(step))
      @cursor = none
      game.play(:aim(place))
      lens.pan_after(place)
    }
    :aligning | :discovered | :lost => lens.pan(step)
  }
}

pub fn act_at_cursor() {
  if game.hunt.stage == :predicting {
    game.play(:expose)
  } else if @cursor is some(place) {
    choose(comparator.shown, place)
  }
}

// Neither a cursor that the keys left on a speck nor a drag should stray into the next stage.
task let_go {
  restart on game.openings, game.hunt.stage

  @drag = none
  @cursor = none
}

// A cursor that was left in the last panel would pull the view back there at the next arrow key.
task follow_sweep {
  restart on lens.panel

  if lens.panel is not none { @cursor = none }
}

fn units_per_pixel(event: PointerEvent) -> F64 { F64(width) / event.width }

fn place_under(event: PointerEvent) -> Point {
  lens.place_at(event.x * units_per_pixel(event), event.y * units_per_pixel(event))
}

fn in_plate_units(motion: Motion, event: PointerEvent) -> Motion {
  units = units_per_pixel(event)
  Motion {
    ..motion,
    x: motion.x * units,
    y: motion.y * units,
    dx: motion.dx * units,
    dy: motion.dy * units,
  }
}
