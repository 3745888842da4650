import test_tabs { BrowserTab, css, wait }
import ./helpers { answers, is_lit, open_field, shown_plate }
import ./rules/exposure
import ./rules/survey13 { test_field, true_places }

with test_tabs

test "Flip goes round the three plates, and the fourth is sealed" {
  tab = open_field()
  tab.click(css(".plate:first-child"))
  for expected in ["II", "III", "I"] {
    tab.click("Flip")
    expect shown_plate(tab) == expected
  }

  expect tab.is_disabled(css(".plate:last-child"))
}

test "Blink flips at the pace that's set, until a plate is chosen by hand" {
  tab = open_field()
  tab.click(css(".plate:first-child"))
  tab.type("Pace", "2")
  tab.click("Blink")
  wait(900ms)
  expect shown_plate(tab) == "I"
  wait(200ms)
  expect shown_plate(tab) == "II"
  tab.click(css(".plate:first-child"))
  wait(1500ms)
  expect shown_plate(tab) == "I"
}

test "new plates seal the fourth again, even from Blink" {
  tab = open_field()
  helpers.give_up(tab)
  expect shown_plate(tab) == "IV"
  tab.click("New plates")
  tab.click("Survey field")
  expect shown_plate(tab) == "II"
  tab.click("Blink")
  for expected in ["III", "I", "II"] {
    wait(500ms)
    expect shown_plate(tab) == expected
  }
}

// Watches the eyepiece closely enough to see each flip.
fn count_flips(tab: BrowserTab, time: Duration) -> Int {
  var flips = 0, last = shown_plate(tab)
  for _ in 0..time / 20ms {
    wait(20ms)
    now = shown_plate(tab)
    if now != last { flips += 1 }
    last = now
  }

  flips
}

fn blink_at_full_pace(tab: BrowserTab) {
  tab.type("Pace", tab.attribute("Pace", "max") else panic("the slider has no end"))
  tab.click("Blink")
}

test "at the end of its slider, Blink flips three times in a second" {
  tab = open_field()
  blink_at_full_pace(tab)
  wait(320ms)
  expect count_flips(tab, 1s) == 3
}

test "moving on from a plate that has just been seated doesn't add a flip to Blink's" {
  tab = open_field()
  helpers.drag_by(tab, answers().offset_of(:second).times(-1))
  wait(400ms)
  blink_at_full_pace(tab)
  wait(280ms)
  expect count_flips(tab, 1s) == 3
}

test "Blink doesn't start by itself at any stage, or after a reload" {
  set_time_limit(120s)
  tab = open_field()
  expect is_still(tab)
  helpers.align(tab)
  expect is_still(tab)
  helpers.confirm(tab)
  expect is_still(tab)
  helpers.expose_at(tab, true_places[3])
  expect is_still(tab)
  tab.click("Blink")
  expect not is_still(tab)
  tab.reload()
  expect is_still(tab)
}

// Blink would flip once in this time, at the pace that the page opens with.
fn is_still(tab: BrowserTab) -> Bool {
  before = shown_plate(tab)
  wait(600ms)
  shown_plate(tab) == before and tab.attribute("Blink", "aria-pressed") == "false"
}

test "the negative is switched by its button and by its key" {
  tab = open_field()
  tab.click("Negative")
  expect tab.count(css(".viewer.negative")) == 1
  tab.press("n")
  expect tab.count(css(".viewer.negative")) == 0
}

test "the first plate shows its own dust and the wanderer, and nothing from the other nights" {
  tab = open_field()
  tab.click(css(".plate:first-child"))
  sky = answers().sky
  for plate in Plate.all {
    expect is_lit(tab, sky.wanderer.place_on(plate)) == (plate == :first)
    for light in sky.lights.filter(it => it.nature == :dust(plate))[..3] {
      expect is_lit(tab, light.place) == (plate == :first)
    }
  }
}

// How bright a place is on each of the three plates, once they're in line.
fn brightness_by_plate(tab: BrowserTab, place: Point) -> List<Int> {
  var seen = List<Int>()
  for number in 1..=3 {
    tab.press("{number}")
    seen.push(helpers.color_at(tab, place).g)
  }

  seen
}

test "a variable star flares and fades on the plates that its light curve says" {
  tab = helpers.open_aligned()
  for light in answers().sky.lights.filter(it => it.nature is :variable(_))[..3] {
    :variable(curve) = light.nature else continue
    seen = brightness_by_plate(tab, light.place)
    brightest = curve.find(100) else panic("it never flares")
    faintest = curve.find_where(percent => percent <= 25) else panic("it never fades")
    expect seen[brightest] > seen[faintest] + 60
  }
}

test "a bright star's halo is widest on the plate with the worst blur" {
  tab = helpers.open_aligned()
  star = answers().sky.lights.first_where(it => it.radius > 22 and plate.is_inside(it.place, 40))
    else panic("there's no bright star")
  seen = brightness_by_plate(tab, star.place.plus(Point { x: 6, y: 6 }))
  blurs = exposure.exposures(test_field).map(night => night.blur)
  expect seen[blurs.find(75) else 0] > seen[blurs.find(10) else 0] + 10
}
