// What the pointer does in the eyepiece.
import extra/gestures
import ./comparator
import ./game
import ./rules/plate { Plate, height, width }
import ./rules/point { Point }

// A drag changes the hunt only when it's let go, so one that's interrupted leaves no trace.
data Drag { plate: Plate, x: F64 = 0.0, y: F64 = 0.0 }

var pointers = gestures.Pointers()
var drag: Drag? = none

// The plate that was in view at the press, which may have blinked away by the time it's let go.
var pressed_plate = Plate.first

pub var cursor: Point? = none

// Where the plate in the eyepiece lies, counting a drag that's under way.
pub live offset = match @drag {
  some(held) if held.plate == comparator.shown => game.hunt.offset_after(held.plate, held.step())
  else => game.hunt.offset_of(comparator.shown)
}

fn Drag.step(self) -> Point { Point.nearest(@x, @y) }

pub fn press(event: PointerEvent) {
  if event.button != 0 { return }
  @pointers.press(event)
  @pressed_plate = comparator.shown
  @drag = none
  if @pointers.count() == 1 and comparator.is_loose {
    comparator.show(comparator.shown)
    @drag = Drag { plate: comparator.shown }
  }
}

pub fn move(event: PointerEvent) {
  @cursor = if event.touch { none } else { place_under(event) }
  motion = @pointers.move(event) else return
  if edit @drag is some(held) {
    units_per_pixel = F64(width) / event.width
    held.x += motion.dx * units_per_pixel
    held.y += motion.dy * units_per_pixel
  }
}

pub fn lift(event: PointerEvent) {
  is_tap = @pointers.lift(event)
  if @drag.take() is some(held) {
    comparator.nudge(held.plate, held.step())
  } else if is_tap {
    choose(@pressed_plate, place_under(event))
  }
}

fn choose(plate: Plate, place: Point) {
  game.play(if game.hunt.stage == :predicting { :aim(place) } else { :mark(plate, place) })
}

pub fn leave() { @cursor = none }

pub fn cancel(event: PointerEvent) {
  @pointers.cancel(event)
  @drag = none
}

fn place_under(event: PointerEvent) -> Point {
  Point.nearest(event.x / event.width * F64(width), event.y / event.height * F64(height))
}
