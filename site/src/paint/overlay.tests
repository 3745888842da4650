import test_tabs { BrowserTab, css, open_tab, wait }
import ../helpers { click_at, drag_by, overlay_at }
import ../rules/exposure { Exposure }
import ../rules/field { Field }
import ../rules/hunt { Hunt }
import ../rules/plate { searched }
import ../rules/survey13 { true_places }
import ./numerals { Ring }

with test_tabs

test "the numeral of plate I's mark doesn't cover the wanderer on plate II" {
  hunt = Hunt(Field { level: :deep, number: 412 })
  tab = open_tab("/?field=deep-412")
  for loose in [Plate.second, Plate.third] {
    drag_by(tab, hunt.offset_of(loose).times(-1))
    wait(1s)
  }

  click_at(tab, hunt.sky.wanderer.place_on(:first))
  tab.click("Flip")
  expect overlay_at(tab, hunt.sky.wanderer.place_on(:second)).a == 0
}

// A numeral is written about this far above its mark, if there's room.
fn numeral_step(tab: BrowserTab) -> Point {
  Point.nearest(0.0, -12.0 - 12.0 * 800.0 / tab.bounding_box(css("#viewer")).width)
}

// If only the wanderer were left bare, that would give it away.
test "no mark, numeral or cross is inked over any speck, on a wide screen or a phone" {
  set_time_limit(120s)
  tab = helpers.open_aligned()
  tab.resize(each(1280, 360), 800)
  sky = helpers.answers().sky
  stars = sky.lights.filter(it => it.nature is :star and plate.is_inside(it.place, 80))

  // The first step leads to where a numeral would be, and the second to the ring.
  step = each(numeral_step(tab), Point { x: 9, y: 9 })
  awkward = stars.map(it => it.place).filter(place => {
    stars.any(other => other.place.is_within(5, place.plus(step)))
  })

  helpers.mark_each(tab, awkward[..3])
  tab.click("Report a wanderer")
  helpers.mark_each(tab, awkward[3..6])
  for shown in searched {
    for image in exposure.images(sky, shown, Exposure { depth: 100, blur: 10 }) {
      if awkward[..6].any(mark => mark.is_within(50, image.place)) {
        expect overlay_at(tab, image.place).a == 0
      }
    }

    tab.click("Flip")
  }
}

test "the largest star keeps its ring, and a hint dims the specks outside it" {
  tab = helpers.open_aligned()
  star = helpers.answers().sky.lights
      .filter(it => plate.is_inside(it.place, 40))
      .max_by(it => it.radius)
    else panic("there are no stars")
  click_at(tab, star.place)
  for left in [3, 2, 1] { tab.click("Hint ({left})") }
  expect helpers.is_inked(tab, star.place.plus(Point { x: 12 }))
  expect 100 < overlay_at(tab, star.place).a < 220
}

// Its wanderer goes straight up, by about as far as a numeral is from its mark.
const climbing_field = Field { level: :survey, number: 4821 }
const climbing_marks = [Point { x: 560, y: 415 }, Point { x: 562, y: 386 }]

fn open_climbing_field() -> BrowserTab {
  tab = open_tab("/?field=survey-4821")
  helpers.align(tab, climbing_field)
  helpers.mark_each(tab, climbing_marks)
  tab.click("Flip")
  tab
}

test "neither of two close marks has its numeral inside the other's ring" {
  set_time_limit(120s)
  tab = open_climbing_field()
  for _ in searched {
    for mark in climbing_marks {
      for y in -8..=8 by 2 {
        for x in -4..=4 by 2 { expect overlay_at(tab, mark.plus(Point { x, y })).a == 0 }
      }
    }

    tab.click("Flip")
  }
}

test "on each plate, both numerals have all their strokes and the specks round them are bare" {
  set_time_limit(120s)
  tab = open_climbing_field()
  tab.resize(each(1280, 390), 800)
  pixel = 800.0 / tab.bounding_box(css("#viewer")).width.round()
  hunt = Hunt(climbing_field)
  rings = List.filled_by(2, i => Ring { plate: searched[i], center: climbing_marks[i] })
  placed = numerals.place(rings, numerals.specks_on(hunt, searched, pixel), Point { y: -1 }, pixel)
  for shown in searched {
    for i, numeral in placed {
      for drop in [-2.5, 0.0, 2.5] {
        expect helpers.count_strokes(tab, "#overlay", numeral, pixel, drop) == i + 1
      }
    }

    for image in exposure.images(hunt.sky, shown, Exposure { depth: 100, blur: 10 }) {
      if image.place.is_within(90, climbing_marks[0]) { expect overlay_at(tab, image.place).a == 0 }
    }

    tab.click("Flip")
  }
}

// The keys go 4 units at a time, from wherever the pointer left the cursor.
fn steer_to(tab: BrowserTab, place: Point) {
  helpers.point_at(tab, place.minus(Point { x: 24 }))
  tab.press("shift+right")
  tab.press("right")
}

// Whether there's no ink within `reach` of a place, along the crosshair's four rays.
fn is_bare(tab: BrowserTab, place: Point, reach: Int) -> Bool {
  compass.all(
    ray => List
      .filled_by(reach + 1, i => place.plus(ray.times(i)))
      .all(it => overlay_at(tab, it).a == 0)
  )
}

test "the keys' crosshair shows round the wanderer, and leaves its middle bare" {
  tab = helpers.open_aligned()
  tab.press("1")
  wanderer = true_places[0]
  steer_to(tab, wanderer)
  for ray in compass { expect helpers.is_inked(tab, wanderer.plus(ray.times(8))) }
  expect is_bare(tab, wanderer, 3)
}

test "a crosshair that's beside the wanderer doesn't cover it with a ray" {
  tab = helpers.open_aligned()
  steer_to(tab, true_places[0].minus(Point { x: 6 }))
  expect overlay_at(tab, true_places[0]).a == 0
}

test "wherever the cursor is, it inks no speck, and the crosshair's own middle is open" {
  set_time_limit(120s)
  tab = helpers.open_aligned()
  hunt = helpers.answers()
  specks = exposure.images(hunt.sky, :first, Exposure { depth: 100, blur: 10 }).map(it => it.place)

  // The cursor's ring round this one passes through a neighbor.
  crowded = specks.first_where(speck => {
    plate.is_inside(speck, 80) and specks.any(it => 14.5 < it.minus(speck).length() < 15.5)
  }) else panic("no speck is crowded")

  for ray in compass {
    steer_to(tab, crowded.plus(ray.times(7)))
    for speck in specks {
      if speck.is_within(40, crowded) { expect overlay_at(tab, speck).a == 0 }
    }
  }

  // On plate I, the sky is empty where the wanderer will be.
  empty = hunt.sky.wanderer.place_on(:fourth)
  steer_to(tab, empty)
  expect helpers.is_inked(tab, empty.plus(Point { x: 8 })) and is_bare(tab, empty, 3)
}
