import test_tabs { BrowserTab, css }
import ./helpers { click_at, drag_by, is_lit, mark_each, marks, open_aligned }
import ./rules/hunt { Stage }
import ./rules/survey13 { test_field, true_places }

with test_tabs

const middle = Point { x: 400, y: 300 }

// Where a place is drawn, when the view is twice the size and has `center` in its middle.
fn doubled(place: Point, center: Point) -> Point { place.minus(center).times(2).plus(middle) }

test "what's drawn and what's clicked still agree after zooming and panning" {
  tab = open_aligned()
  tab.click("Zoom in")
  expect is_lit(tab, doubled(true_places[0], middle))
  drag_by(tab, Point { x: -100, y: 40 })
  drawn = doubled(true_places[0], Point { x: 450, y: 280 })
  expect is_lit(tab, drawn)

  click_at(tab, drawn)
  tab.click("Zoom out")
  expect helpers.is_inked(tab, true_places[0].plus(Point { x: 12 }))
}

test "a pinch zooms, and neither moves a loose plate nor marks anything" {
  tab = helpers.open_field()
  tab.finger_down(css("#viewer"), 350.0, 300.0)
  tab.finger_down(css("#viewer"), 450.0, 300.0, finger: 2)
  tab.finger_move(css("#viewer"), 300.0, 300.0)
  tab.finger_up(finger: 2)
  tab.finger_up()
  expect tab.is_enabled("Zoom out")
  tab.click("Zoom out")
  helpers.align(tab)
  expect marks(tab).all(text => text == "Not marked yet")
  expect tab.count(css(".logbook .done")) == 1
}

fn zoom_buttons(tab: BrowserTab) -> List<Text> {
  labels: List<Text> = ["Zoom in", "Zoom out", "Show all"]
  labels.filter(label => tab.is_enabled(label))
}

// A page test can't hold Ctrl as it turns the wheel, so test/controls.py does that.
test "a plain turn of the wheel begins no zoom, and the buttons are disabled at the zoom's limits" {
  set_time_limit(120s)
  tab = open_aligned()
  tab.scroll_by(css("#viewer"), 0.0, -100.0)
  expect zoom_buttons(tab) == ["Zoom in"]
  for _ in 0..2 { tab.press("+") }
  expect zoom_buttons(tab) == ["Zoom out", "Show all"]
  tab.press("-")
  expect zoom_buttons(tab) == ["Zoom in", "Zoom out", "Show all"]
  tab.press("+")
  tab.click("Show all")
  expect zoom_buttons(tab) == ["Zoom in"]
    and helpers.shows_from(tab, test_field, Point {}, scale: 1)
}

test "a confirmed report closes in on the third mark, and new plates zoom out again" {
  tab = open_aligned()
  mark_each(tab, true_places[..3])
  tab.click("Report a wanderer")
  expect is_lit(tab, middle) and tab.is_enabled("Zoom out")
  tab.click("New plates")
  tab.click("Bright field")
  expect tab.is_disabled("Zoom out")
}

test "a loose plate stays under the pointer when the view is zoomed in" {
  tab = helpers.open_field()
  tab.click("Zoom in")
  drag_by(tab, helpers.answers().offset_of(:second).times(-2))
  expect tab.is_visible("Plate II is in place. Plate III still needs lining up.")
}

test "once the hunt is over, the arrow keys move the view" {
  tab = helpers.open_field()
  helpers.give_up(tab)
  tab.press("+")
  for _ in 0..5 { tab.press("shift+right") }
  expect is_lit(tab, doubled(true_places[3], Point { x: 500, y: 300 }))
}

test "at every stage, the keys can bring a far corner of the plate into a close view" {
  set_time_limit(120s)
  stage = each(Stage.all)
  tab = helpers.open_field()
  if stage != :aligning { helpers.align(tab) }
  if stage is :predicting | :discovered { helpers.confirm(tab) }
  if stage == :discovered { helpers.expose_at(tab, true_places[3]) }
  if stage == :lost { helpers.give_up(tab) }
  helpers.zoom_out(tab)
  tab.press("1")
  tab.press("+")
  for _ in 0..20 { tab.press("shift+right") }
  for _ in 0..16 { tab.press("shift+down") }

  corner = Point { x: 600, y: 450 }
  stars = helpers.answers().sky.lights.filter(it => it.nature is :star and it.radius >= 8)
  seen = stars.map(it => doubled(it.place, corner)).filter(place => plate.is_inside(place, 5))
  expect seen.size >= 10 and seen[..10].all(place => is_lit(tab, place))
}
