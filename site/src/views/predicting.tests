import test_tabs { css }
import ../helpers { click_at, expose_at, is_inked, is_lit, overlay_at, open_confirmed, shown_plate }
import ../rules/point { Point }
import ../rules/survey13 { true_places }

with test_tabs

// The test field's plates are from nights 1, 2, 4 and 6.
test "the instructions give the nights that the prediction depends on" {
  tab = open_confirmed()
  expect tab.texts(css(".night")) == ["Night 1", "Night 2", "Night 4", "Night 6"]
  expect tab.texts(css(".pace-note b")) == ["3 nights", "2 nights"]
  expect shown_plate(tab) == "III" and tab.is_disabled("Expose plate IV")
}

test "the path has a dot for the night that has no plate, and doesn't give away the fourth place" {
  tab = open_confirmed()
  [_, second, third, fourth] = true_places else panic("there are four plates")
  between = Point { x: (second.x + third.x) / 2, y: (second.y + third.y) / 2 + 2 }
  expect overlay_at(tab, between).a > 100 and is_inked(tab, third.plus(Point { y: 12 }))
  expect overlay_at(tab, fourth.plus(Point { y: 12 })).a == 0 and not is_lit(tab, fourth)
}

test "carrying the line on at the same pace finds the wanderer on the fourth plate" {
  tab = open_confirmed()
  places = true_places
  click_at(tab, Point { x: 100, y: 100 })
  expect is_inked(tab, Point { x: 114, y: 100 })
  expose_at(tab, places[2].times(2).minus(places[1]))
  expect tab.has_text(css(".logbook"), "You've found a new world.")
  helpers.zoom_out(tab)
  expect shown_plate(tab) == "IV" and is_lit(tab, places[3])
  tab.click("Flip")
  expect shown_plate(tab) == "I"
}

test "each miss uses up an exposure, and the third loses the wanderer" {
  tab = open_confirmed()
  expect tab.is_visible("You have time for 3 exposures.")
  expose_at(tab, true_places[2])
  expect tab.is_visible("It wasn't there. You have time for 2 exposures.")
  expect tab.is_disabled("Expose plate IV") and tab.is_disabled("Plate IV, night 6")
  expose_at(tab, Point { x: 100, y: 100 })
  expect tab.is_visible("It wasn't there. You have time for 1 exposure.")
  expose_at(tab, Point { x: 200, y: 100 })
  expect tab.is_visible("This one got away") and shown_plate(tab) == "IV"
  expect is_inked(tab, true_places[3].plus(Point { y: 12 }))
}

test "the line to the aim has a dot for the night between, and a miss stays ringed" {
  tab = open_confirmed()
  third = true_places[2]
  aim = third.plus(Point { y: 120 })
  click_at(tab, aim)
  dots =
    [20, 24, 30, 40, 48, 60, 80].filter(y => overlay_at(tab, third.plus(Point { x: 2, y })).a > 100)
  expect dots == [60]

  tab.click("Expose plate IV")
  ring = overlay_at(tab, aim.plus(Point { x: 10, y: 10 }))
  expect ring.a > 50 and ring.r > ring.b
}
