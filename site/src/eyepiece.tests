import test_tabs { BrowserTab, css, open_blank_tab, open_tab, wait }
import ./helpers {
  answers, color_at, drag_by, is_lit, marks, open_aligned, open_field, open_on_phone, point_at,
  shown_plate,
}
import ./rules/exposure
import ./rules/field { Field }
import ./rules/hunt { Hunt }
import ./rules/survey13 { true_places }

with test_tabs

fn brightest_star() -> Point {
  answers().sky.lights.filter(it => plate.is_inside(it.place, 60)).max_by(it => it.radius)?.place
    else panic("there are no stars")
}

test "a loose plate is amber, over the first plate in blue" {
  tab = open_field()
  expect shown_plate(tab) == "II"
  fixed = color_at(tab, brightest_star())
  loose = color_at(tab, brightest_star().plus(answers().offset_of(:second)))
  expect fixed.b > fixed.r + 100 and loose.r > loose.b + 100
}

test "dragging each plate home seats it, and brings up the next" {
  tab = open_field()
  drag_by(tab, answers().offset_of(:second).times(-1))
  expect tab.is_visible("Plate II is in place. Plate III still needs lining up.")
  wait(1s)
  expect shown_plate(tab) == "III"
  drag_by(tab, answers().offset_of(:third).times(-1))
  wait(1s)
  expect shown_plate(tab) == "I" and tab.count(css(".logbook .done")) == 1
}

test "the buttons move a plate the way that they point" {
  tab = open_field()
  for _ in 0..4 { tab.click("Nudge right") }
  for _ in 0..5 { tab.click("Nudge up") }
  moved = answers().offset_of(:second).plus(Point { x: 12, y: -15 })
  expect color_at(tab, brightest_star().plus(moved)).r > 200
}

test "a drag that's interrupted puts the plate back" {
  tab = open_field()
  start = brightest_star().plus(answers().offset_of(:second))
  tab.finger_down(css("#viewer"), 300.0, 300.0)
  tab.finger_move(css("#viewer"), 330.0, 270.0)
  expect color_at(tab, start).r < 200
  tab.cancel_touch()
  expect color_at(tab, start).r > 200
}

test "a drag stays with the plate that it began on, and the first plate never moves" {
  tab = open_field()
  tab.click(css(".plate:first-child"))
  drag_by(tab, Point { x: 40, y: 40 })
  expect is_lit(tab, answers().sky.wanderer.place_on(:first)) and tab.is_disabled("Nudge up")

  tab.click("Flip")
  point_at(tab, Point { x: 400, y: 300 })
  tab.pointer_down()
  tab.press_in("Flip", "enter")
  point_at(tab, Point { x: 400, y: 300 }.minus(answers().offset_of(:second)))
  tab.pointer_up()
  expect shown_plate(tab) == "III" and tab.is_enabled("Nudge up")
  tab.click(css(".plate:nth-child(2)"))
  expect tab.is_visible("Plate II is in place. Plate III still needs lining up.")
}

test "once they're in line, each plate shows the wanderer in its own place and no other" {
  tab = open_aligned()
  wanderer = answers().sky.wanderer
  for shown in plate.searched {
    for other in Plate.all {
      expect is_lit(tab, wanderer.place_on(other)) == (other == shown)
    }

    tab.click("Flip")
  }
}

test "a click while the plates are blinking marks the one that was pressed, and stops on it" {
  tab = open_aligned()
  tab.click("Blink")
  point_at(tab, true_places[0])
  tab.pointer_down()
  wait(600ms)
  expect shown_plate(tab) == "II"
  tab.pointer_up()
  wait(600ms)
  expect shown_plate(tab) == "I" and marks(tab)[0] == "Marked"
}

test "the faintest wanderer can be seen on its worst plate" {
  field = Field { level: :deep, number: 7 }
  wanderer = Hunt(field).sky.wanderer
  expect wanderer.radius == 6
  expect exposure.exposures(field).any(night => night.depth == 58 and night.blur == 100)

  tab = open_tab("/?field={field.code()}")
  helpers.give_up(tab)
  for shown in Plate.all {
    tab.click("Flip")
    expect is_lit(tab, wanderer.place_on(shown))
  }
}

test "a finger drags the plates into line, and a tap marks a speck" {
  tab = open_field()
  for loose in [Plate.second, Plate.third] {
    (x, y) = helpers.pixel_of(tab, Point { x: 400, y: 300 }.minus(answers().offset_of(loose)))
    (start_x, start_y) = helpers.pixel_of(tab, Point { x: 400, y: 300 })
    tab.finger_down(css("#viewer"), start_x, start_y)
    tab.finger_move(css("#viewer"), x, y)
    tab.finger_up()
    wait(1s)
  }

  (x, y) = helpers.pixel_of(tab, true_places[0])
  tab.finger_down(css("#viewer"), x, y)
  tab.finger_up()
  expect helpers.is_inked(tab, true_places[0].plus(Point { x: 12 }))
}

fn slide_by(tab: BrowserTab, step: Point, finger: Int = 1) {
  (x, y) = helpers.pixel_of(tab, step)
  tab.finger_down(css("#viewer"), 150.0, 120.0, finger: finger)
  tab.finger_move(css("#viewer"), 150.0 + x, 120.0 + y, finger: finger)
  tab.finger_up(finger: finger)
}

test "on a phone, the few pixels that a plate is out of line are enough of a drag to seat it" {
  tab = open_on_phone()
  slide_by(tab, answers().offset_of(:second).times(-1))
  expect tab.is_visible("Plate II is in place. Plate III still needs lining up.")
}

fn saved_offset(tab: BrowserTab) -> Point {
  helpers.journal_of(tab).replay().hunt.offset_of(:second)
}

test "a loose plate goes just as far as the pointer does, however short the drag" {
  set_time_limit(120s)
  (is_finger, scale) = each((true, 1), (true, 2), (false, 1))
  tab = open_on_phone()
  if scale == 2 { tab.click("Zoom in") }
  for (x, y) in [(-3, 0), (0, 6), (9, 9), (0, -24), (-36, 0)] {
    step = Point { x, y }
    expected = saved_offset(tab).plus(step)
    if is_finger { slide_by(tab, step.times(scale)) } else { drag_by(tab, step.times(scale)) }

    // The press and the lift are each rounded to a unit.
    expect saved_offset(tab).is_within(1, expected)
  }
}

test "a finger that was on the glass when the catalog opened isn't taken to be there still" {
  tab = open_on_phone()
  tab.finger_down(css("#viewer"), 150.0, 120.0)
  tab.press_in("Plates", "right")
  tab.finger_up()
  tab.click("Plates")
  slide_by(tab, answers().offset_of(:second).times(-1), finger: 2)
  expect tab.is_visible("Plate II is in place. Plate III still needs lining up.")
}

type Interruption = cancel | catalog | guide | reload

test "whatever interrupts a drag, the plate is painted where it lies and can be dragged again" {
  set_time_limit(120s)
  interruption = each(Interruption.all)
  tab = open_on_phone()
  tab.finger_down(css("#viewer"), 150.0, 120.0)
  tab.finger_move(css("#viewer"), 150.0, 135.0)
  match interruption {
    :cancel => tab.cancel_touch()
    :catalog => {
      tab.press_in("Plates", "right")
      tab.finger_up()
      tab.click("Plates")
    }
    :guide => {
      tab.press_in("How to play", "enter")
      tab.finger_up()
      tab.press("escape")
    }
    :reload => {
      tab.reload()
      tab.finger_up()
    }
  }

  expect color_at(tab, brightest_star().plus(saved_offset(tab))).r > 200
  slide_by(tab, saved_offset(tab).times(-1), finger: 2)
  expect saved_offset(tab) == Point {} and tab.is_disabled("Zoom out")
}
