import test_tabs { BrowserTab, css }
import ../helpers {
  answers, click_at, drag_by, is_inked, mark_each, marks, open_aligned, shows_box,
}
import ../rules/field { Field }
import ../rules/hint { Region }
import ../rules/point { Point }
import ../rules/survey13 { true_places }

with test_tabs

fn place_of(is_wanted: fn(Nature) -> Bool) -> Point {
  answers().sky.lights
      .first_where(it => is_wanted(it.nature) and plate.is_inside(it.place, 30))?.place
    else panic("there's no such light")
}

test "a click rings the nearest speck on that plate, and a second click rubs the ring out" {
  tab = open_aligned()
  place = true_places[0]
  ring = place.plus(Point { x: 12 })
  click_at(tab, place.plus(Point { x: -4, y: 4 }))
  expect marks(tab) == ["Marked", "Not marked yet", "Not marked yet"]
  expect is_inked(tab, ring) and tab.is_disabled("Report a wanderer")
  click_at(tab, place)
  expect marks(tab)[0] == "Not marked yet" and not is_inked(tab, ring)
}

test "a drag marks nothing, and no longer moves the plate" {
  tab = open_aligned()
  drag_by(tab, true_places[0].minus(Point { x: 400, y: 300 }))
  expect marks(tab)[0] == "Not marked yet"
  expect helpers.is_lit(tab, true_places[0])
}

test "a false alarm says what each mark was really on" {
  tab = open_aligned()
  star = place_of(nature => nature is :star)
  dust = place_of(nature => nature == :dust(:second))
  mark_each(tab, [star, dust, place_of(nature => nature is :variable(_))])
  tab.click("Report a wanderer")
  expect marks(tab) == [
    "That was a star. It stays put.",
    "That was dust. It's on no other plate.",
    "That was a variable star. It only flickers.",
  ]

  mark_each(tab, true_places[..3])
  tab.click("Report a wanderer")
  expect tab.count(css(".logbook .done")) == 2
}

test "hints dim the sky round the wanderer, and run out after three" {
  tab = open_aligned()
  corner = Point { x: 30, y: 30 }
  expect tab.color_at(css("#overlay"), 30.0, 30.0).a == 0
  for left in [3, 2, 1] { tab.click("Hint ({left})") }
  expect tab.is_disabled("Hint (0)") and helpers.overlay_at(tab, corner).a > 100
  for place in true_places[..3] { expect helpers.overlay_at(tab, place).a == 0 }
}

test "unmarking the wanderer after a false alarm doesn't say that it was dust" {
  tab = open_aligned()
  dust = place_of(nature => nature == :dust(:first))
  mark_each(tab, [dust, true_places[1], true_places[2]])
  tab.click("Report a wanderer")
  expect marks(tab)[0] == "That was dust. It's on no other plate."
  click_at(tab, true_places[0])
  click_at(tab, true_places[0])
  expect marks(tab)[0] == "Not marked yet"
}

const bright = Field { level: :bright, number: 7 }

test "a hint leaves the sweep only if its box doesn't fit the panel, and keeps the ticks" {
  set_time_limit(120s)
  tab = helpers.open_after([], bright)
  for label in ["Sweep", "Panel done", "Panel done", "Hint (3)"] { tab.click(label) }
  expect tab.is_disabled("Zoom out") and helpers.current_panel(tab) == []
  expect shows_box(tab, Region { left: 469, top: 166, right: 800, bottom: 550 })
  expect helpers.ticked_panels(tab) == [1, 2]
  tab.click("Panel 9")
  tab.click("Hint (2)")
  expect helpers.current_panel(tab) == ["9"]

  // That panel has (537, 234) to (781, 448) here, at twice the size.
  expect shows_box(tab, Region { left: 274, top: 68, right: 762, bottom: 496 })
}

fn zoom_in_on_corner(tab: BrowserTab) {
  for _ in 0..2 { tab.press("+") }
  for _ in 0..4 { drag_by(tab, Point { x: 390, y: 290 }) }
}

test "H shows the whole plate from a far corner, but not once the hints have run out" {
  set_time_limit(120s)
  tab = helpers.open_after([], bright)
  zoom_in_on_corner(tab)
  tab.press("h")
  expect tab.is_disabled("Zoom out")
  for _ in 0..2 { tab.press("h") }
  zoom_in_on_corner(tab)
  tab.press("h")
  expect tab.is_disabled("Hint (0)") and tab.is_disabled("Zoom in")
}
