import random { Rng }
import test_tabs { BrowserTab, css }
import ./helpers { click_at, drag_by, is_lit, mark_each, marks, open_aligned }
import ./rules/field { Field, Level }
import ./rules/hint { Region }
import ./rules/hunt { Hunt, Stage }
import ./rules/survey13 { test_field, true_places }

with test_tabs

const middle = Point { x: 400, y: 300 }

// Where a place is drawn, when the view is twice the size and has `center` in its middle.
fn doubled(place: Point, center: Point) -> Point { place.minus(center).times(2).plus(middle) }

test "what's drawn and what's clicked still agree after zooming and panning" {
  tab = open_aligned()
  tab.click("Zoom in")
  expect is_lit(tab, doubled(true_places[0], middle))
  drag_by(tab, Point { x: -100, y: 40 })
  drawn = doubled(true_places[0], Point { x: 450, y: 280 })
  expect is_lit(tab, drawn)

  click_at(tab, drawn)
  tab.click("Zoom out")
  expect helpers.is_inked(tab, true_places[0].plus(Point { x: 12 }))
}

test "a pinch zooms, and neither moves a loose plate nor marks anything" {
  tab = helpers.open_field()
  tab.finger_down(css("#viewer"), 350.0, 300.0)
  tab.finger_down(css("#viewer"), 450.0, 300.0, finger: 2)
  tab.finger_move(css("#viewer"), 300.0, 300.0)
  tab.finger_up(finger: 2)
  tab.finger_up()
  expect tab.is_enabled("Zoom out")
  tab.click("Zoom out")
  helpers.align(tab)
  expect marks(tab).all(text => text == "Not marked yet")
  expect tab.count(css(".logbook .done")) == 1
}

fn zoom_buttons(tab: BrowserTab) -> List<Text> {
  labels: List<Text> = ["Zoom in", "Zoom out", "Show all"]
  labels.filter(label => tab.is_enabled(label))
}

// A page test can't hold Ctrl as it turns the wheel, so test/controls.py does that.
test "a plain turn of the wheel begins no zoom, and the buttons are disabled at the zoom's limits" {
  set_time_limit(120s)
  tab = open_aligned()
  tab.scroll_by(css("#viewer"), 0.0, -100.0)
  expect zoom_buttons(tab) == ["Zoom in"]
  for _ in 0..2 { tab.press("+") }
  expect zoom_buttons(tab) == ["Zoom out", "Show all"]
  tab.press("-")
  expect zoom_buttons(tab) == ["Zoom in", "Zoom out", "Show all"]
  tab.press("+")
  tab.click("Show all")
  expect zoom_buttons(tab) == ["Zoom in"]
    and helpers.shows_from(tab, test_field, Point {}, scale: 1)
}

test "a confirmed report closes in on the third mark, and new plates zoom out again" {
  tab = open_aligned()
  mark_each(tab, true_places[..3])
  tab.click("Report a wanderer")
  expect is_lit(tab, middle) and tab.is_enabled("Zoom out")
  tab.click("New plates")
  tab.click("Bright field")
  expect tab.is_disabled("Zoom out")
}

test "a loose plate stays under the pointer when the view is zoomed in" {
  tab = helpers.open_field()
  tab.click("Zoom in")
  drag_by(tab, helpers.answers().offset_of(:second).times(-2))
  expect tab.is_visible("Plate II is in place. Plate III still needs lining up.")
}

test "once the hunt is over, the arrow keys move the view" {
  tab = helpers.open_field()
  helpers.give_up(tab)
  tab.press("+")
  for _ in 0..5 { tab.press("shift+right") }
  expect is_lit(tab, doubled(true_places[3], Point { x: 500, y: 300 }))
}

test "at every stage, the keys can bring a far corner of the plate into a close view" {
  set_time_limit(120s)
  stage = each(Stage.all)
  tab = helpers.open_field()
  if stage != :aligning { helpers.align(tab) }
  if stage is :predicting | :discovered { helpers.confirm(tab) }
  if stage == :discovered { helpers.expose_at(tab, true_places[3]) }
  if stage == :lost { helpers.give_up(tab) }
  helpers.zoom_out(tab)
  tab.press("1")
  tab.press("+")
  for _ in 0..20 { tab.press("shift+right") }
  for _ in 0..16 { tab.press("shift+down") }

  corner = Point { x: 600, y: 450 }
  stars = helpers.answers().sky.lights.filter(it => it.nature is :star and it.radius >= 8)
  seen = stars.map(it => doubled(it.place, corner)).filter(place => plate.is_inside(place, 5))
  expect seen.size >= 10 and seen[..10].all(place => is_lit(tab, place))
}

// Shows a panel, or zooms in near the box, and returns the part of the plate that shows.
fn look_about(tab: BrowserTab, box: Region, edit rng: Rng) -> Region {
  if rng.below(3) == 0 {
    chosen = Panel(1 + rng.below(12))
    tab.click("Panel {chosen}")
    return sweep.region_of(chosen)
  }

  helpers.zoom_out(tab)
  scale = 2 + 2 * rng.below(2)
  for _ in 0..scale / 2 { tab.click("Zoom in") }
  (half_x, half_y) = (400 / scale, 300 / scale)
  x = ((box.left + box.right) / 2 + rng.below(half_x) - half_x / 2).clamp(half_x, 800 - half_x)
  y = ((box.top + box.bottom) / 2 + rng.below(half_y) - half_y / 2).clamp(half_y, 600 - half_y)
  for _ in 0..scale { drag_by(tab, middle.minus(Point { x, y })) }
  Region { left: x - half_x, top: y - half_y, right: x + half_x, bottom: y + half_y }
}

test "from any view, a hint's whole box shows, and the view changes only if it has to" {
  set_time_limit(180s)
  level = each(Level.all)
  var rng = random.new(Int(level)), outcomes = Set<Bool>()
  for number in 1..=5 {
    field = Field { level, number }
    tab = helpers.open_after([], field)
    for hints in 1..=3 {
      box = hint.region(Hunt(field).sky.wanderer, hints)
      seen = look_about(tab, box, edit rng)
      swept = helpers.current_panel(tab)
      if rng.below(2) == 0 { tab.press("h") } else { tab.click("Hint ({4 - hints})") }

      fits = seen.has(Point { x: box.left, y: box.top })
        and seen.has(Point { x: box.right, y: box.bottom })
      outcomes.add(fits)
      expect tab.is_enabled("Zoom out") == fits
      expect helpers.current_panel(tab) == if fits { swept } else { [] }
    }

    tab.close()
  }

  expect outcomes.size == 2
}

test "a hint's box is brought into the window, if the page was scrolled away from it" {
  set_time_limit(120s)
  size = each((320, 568), (960, 769))
  tab = helpers.open_after([])
  tab.resize(size.0, size.1)
  tab.scroll_by(css(".logbook [aria-current] .toolbox"), 0.0, 1000.0)
  expect tab.bounding_box(css("#viewer")).y < -100.0
  tab.press("h")
  expect tab.bounding_box(css("#viewer")).y > -1.0 and tab.is_visible("Hint (2)")
}
