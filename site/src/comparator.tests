import test_tabs { css, wait }
import ./helpers { answers, is_lit, open_field, shown_plate }

with test_tabs

test "Flip goes round the three plates, and the fourth is sealed" {
  tab = open_field()
  tab.click(css(".plate:first-child"))
  for expected in ["II", "III", "I"] {
    tab.click("Flip")
    expect shown_plate(tab) == expected
  }

  expect tab.is_disabled(css(".plate:last-child"))
}

test "Blink flips at the pace that's set, until a plate is chosen by hand" {
  tab = open_field()
  tab.click(css(".plate:first-child"))
  tab.type("Pace", "2")
  tab.click("Blink")
  wait(900ms)
  expect shown_plate(tab) == "I"
  wait(200ms)
  expect shown_plate(tab) == "II"
  tab.click(css(".plate:first-child"))
  wait(1500ms)
  expect shown_plate(tab) == "I"
}

test "the first plate shows its own dust and the wanderer, and nothing from the other nights" {
  tab = open_field()
  tab.click(css(".plate:first-child"))
  sky = answers().sky
  for plate in Plate.all {
    expect is_lit(tab, sky.wanderer.place_on(plate)) == (plate == :first)
    for light in sky.lights.filter(it => it.nature == :dust(plate))[..3] {
      expect is_lit(tab, light.place) == (plate == :first)
    }
  }
}
