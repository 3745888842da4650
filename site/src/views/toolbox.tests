import test_tabs { BrowserTab, css }
import ../helpers { is_ringed, overlay_at, open_aligned, pencil_at }
import ../rules/plate { searched }
import ../rules/point { Point }
import ../rules/survey13 {
  dust_on_first, dust_on_second, dust_on_third, true_places, upper_dust, variable_star,
}

with test_tabs

fn at(x: Int, y: Int) -> Point { Point { x, y } }

fn reading(tab: BrowserTab) -> Text { tab.texts(css(".reading")).join(" ") }

// The pointer is moved off the plate first, so that there's no cursor.
fn is_blank_round(tab: BrowserTab, center: Point) -> Bool {
  tab.hover("Flip")
  List.filled_by(51, i => center.plus(at(i - 25, 0))).all(it => overlay_at(tab, it).a == 0)
}

test "the ruler rings the steady place for two marks, and measures II's mark when there are three" {
  set_time_limit(120s)
  tab = open_aligned()
  tab.click("Ruler")
  pencil_at(tab, "Mark", :first, dust_on_first)
  expect reading(tab) == "The ruler needs marks on two plates."
  pencil_at(tab, "Mark", :second, dust_on_second)
  expect reading(tab) == "The green ring is its steady place on plate III."
  for _ in searched {
    expect is_ringed(tab, at(574, 435))
    tab.click("Flip")
  }

  pencil_at(tab, "Mark", :third, dust_on_third)
  expect is_ringed(tab, at(715, 299)) and is_blank_round(tab, at(574, 435))
  expect reading(tab) == "II's mark is 26\u{2033} from its steady place."
  pencil_at(tab, "Mark", :first, dust_on_first)
  expect is_ringed(tab, at(771, 267))
  tab.click("Ruler")
  expect not is_ringed(tab, at(771, 267)) and reading(tab) == ""
}

test "the ruler treats the wanderer as any other speck, and draws nothing at its fourth place" {
  set_time_limit(120s)
  tab = open_aligned()
  helpers.mark_each(tab, true_places[..2])
  expect is_blank_round(tab, true_places[2]) and reading(tab) == ""
  tab.click("Ruler")
  expect is_ringed(tab, true_places[2]) and overlay_at(tab, true_places[2]).a == 0
  expect reading(tab) == "The green ring is its steady place on plate III."
  helpers.click_at(tab, true_places[2])
  expect is_ringed(tab, true_places[1]) and is_blank_round(tab, true_places[3])
  expect reading(tab) == "II's mark is 0\u{2033} from its steady place."

  tab.click("Report a wanderer")
  helpers.zoom_out(tab)
  expect not is_ringed(tab, true_places[1]) and is_blank_round(tab, true_places[3])
  expect reading(tab) == ""
}

test "the logbook says why there's no ring" {
  set_time_limit(120s)
  tab = open_aligned()
  tab.click("Ruler")
  helpers.mark_each(tab, [upper_dust, at(780, 120)])
  expect reading(tab) == "At that pace, its place would be off plate III."
  pencil_at(tab, "Mark", :first, variable_star)
  for shown in searched[1..] {
    pencil_at(tab, "Mark", shown, variable_star)
    expect reading(tab) == "That speck hasn't moved, so it has no pace."
      and not is_ringed(tab, variable_star)
  }
}

test "where the ruler's ring crosses a speck, it leaves the middle bare" {
  set_time_limit(120s)
  specks = helpers.answers().sky.lights.filter(it => it.nature is :star).map(it => it.place)
  stars = specks.filter(it => plate.is_inside(it, 60))
  nights = helpers.answers().sky.wanderer.track.nights
  for star in stars {
    :ring(_, center) = ruler.read(stars[0], none, star, nights) else continue
    crossed = stars.first_where(it => 21.5 < it.minus(center).length() < 22.5) else continue
    tab = helpers.open_after([:mark(:first, stars[0]), :mark(:third, star)])
    tab.click("Ruler")
    expect is_ringed(tab, center) and overlay_at(tab, crossed).a == 0
    return
  }

  panic("no ring crosses a star")
}
