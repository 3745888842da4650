import test_tabs { BrowserTab, css }
import ../helpers { overlay_at, open_after, note_ink_at }
import ../rules/hint { Region }
import ../rules/move { Move }
import ../rules/survey13 { dust_on_first, true_places, variable_star }

with test_tabs

fn places_on(hunt: Hunt, shown: plate.Plate) -> List<Point> {
  specks_on(hunt, [shown], 1.0).map(it => it.center).filter(it => plate.is_inside(it, 1))
}

test "a suspect on the wanderer is drawn just as one on dust is" {
  set_time_limit(120s)
  tab = open_after([:suspect(:first, dust_on_first), :suspect(:first, true_places[0])])
  for speck in [dust_on_first, true_places[0]] {
    sides = ink.diagonals.map(it => note_ink_at(tab, speck.plus(it.times(9))))
    bold = sides.filter(it => it.a == 255)

    // A neighbor may have made a gap in one side.
    expect bold.size >= 3 and bold.all(it => (it.r, it.g, it.b) == (227, 155, 255))
    expect note_ink_at(tab, speck).a == 0 and overlay_at(tab, speck.plus(Point { x: 12 })).a == 0
  }
}

test "a suspect's numeral has the strokes of the plate that it was noted on, on every plate" {
  set_time_limit(120s)
  noted = each(searched)
  tab = open_after([:suspect(noted, variable_star)])
  pixel = 800.0 / tab.bounding_box(css("#viewer")).width.round()
  specks = specks_on(helpers.answers(), searched, pixel)
  numeral =
    numerals.place_beside(Ring { plate: noted, center: variable_star }, reach, specks, pixel)
  for _ in searched {
    expect helpers.count_strokes(tab, "#notes", numeral, pixel, 0.0) == Int(noted) + 1
    tab.click("Flip")
  }
}

test "a ruled-out place looks the same on each plate, though one plate's dust lies on its outline" {
  set_time_limit(120s)
  hunt = helpers.answers()
  specks = hunt.sky.lights.filter(it => it.nature == :dust(:second)).map(it => it.place)
  (star, gap) = places_on(hunt, :first)
      .flat_map(a => specks.filter(b => a.is_within(15, b)).map(b => (a, b)))
      .first()
    else panic("no dust is that close to a star")
  tab = open_after([:rule_out(:first, star)])
  edge = List.filled_by(23, i => i - 11).flat_map(i => {
    [Point { x: i, y: 11 }, Point { x: i, y: -11 }, Point { x: 11, y: i }, Point { x: -11, y: i }]
  })

  first = edge.map(it => note_ink_at(tab, star.plus(it)))
  expect first.any(it => it.a > 100) and note_ink_at(tab, gap).a == 0
  for _ in 0..2 {
    tab.click("Flip")
    expect edge.map(it => note_ink_at(tab, star.plus(it))) == first
  }
}

test "with a note on every speck round the wanderer, no speck's middle is inked" {
  set_time_limit(120s)
  hunt = helpers.answers()
  var moves = List<Move>(), crowd = List<Point>()
  for shown in searched {
    for place in places_on(hunt, shown) {
      if crowd.has(place) or not place.is_within(140, true_places[0]) { continue }
      moves.push(if crowd.size % 3 == 0 { :rule_out(shown, place) } else { :suspect(shown, place) })
      crowd.push(place)
    }
  }

  tab = open_after(moves)
  tab.resize(each(1280, 360), 800)
  expect crowd.size > 30 and crowd.all(it => note_ink_at(tab, it).a == 0)
  expect crowd.count(it => note_ink_at(tab, it.plus(Point { x: 11, y: 7 })).a > 0) > 20
}

// A hint's shade is on the sheet above, so this looks at both sheets, along a diamond's four sides.
fn look_of(tab: BrowserTab, speck: Point) -> Text {
  sides = ink.diagonals.map(it => speck.plus(it.times(9)))
  if sides.all(it => note_ink_at(tab, it).a == 0) { return "hidden" }
  expect sides.count(it => note_ink_at(tab, it).a == 255) >= 3
  if sides.all(it => overlay_at(tab, it).a == 0) { return "bright" }
  expect sides.all(it => 100 < overlay_at(tab, it).a < 220)
    and tab.count(css("#notes ~ #overlay")) == 1
  "dimmed"
}

test "a hint dims just the notes outside its box, and hiding them leaves the sky there dim" {
  set_time_limit(120s)
  specks = [dust_on_first, true_places[0]]
  tab = helpers.open_aligned()
  for speck in specks { helpers.pencil_at(tab, "Suspect", :first, speck) }
  tab.hover("Flip")
  expect specks.map(it => look_of(tab, it)) == ["bright", "bright"]
  tab.click("Hint (3)")
  expect helpers.shows_box(tab, Region { left: 248, top: 0, right: 658, bottom: 344 })
  for shown in ["1", "2"] {
    tab.press(shown)
    expect specks.map(it => look_of(tab, it)) == ["dimmed", "bright"]
  }

  tab.click("Hide notes")
  expect specks.map(it => look_of(tab, it)) == ["hidden", "hidden"]
  expect overlay_at(tab, dust_on_first).a > 100 and overlay_at(tab, true_places[0]).a == 0
}
