import test_tabs { BrowserTab, css, open_tab, role }
import ./helpers { discover, open_field, shown_plate }
import ./rules/field { Field }
import ./rules/hunt { Stage }

with test_tabs

test "the guide opens, keeps the keys from the plates, and closes" {
  tab = open_field()
  tab.click("How to play")
  expect tab.texts(css(".specimens b")) == ["The wanderer", "Dust", "A variable star", "A star"]
  expect tab.has_text(css(".keys"), "Take a hint")
  tab.press("3")
  tab.press("escape")
  expect tab.count(role(:dialog)) == 0 and shown_plate(tab) == "II"
}

test "the guide warns of the two kinds of run that are left in the sky" {
  tab = open_field()
  tab.click("How to play")
  expect tab.has_text(role(:dialog), "a star is on every plate, so it can't be the wanderer")
  expect tab.has_text(role(:dialog), "Even steps over uneven nights aren't steady motion")
}

test "the negative is switched by its button and by its key" {
  tab = open_field()
  tab.click("Negative")
  expect tab.count(css(".viewer.negative")) == 1
  tab.press("n")
  expect tab.count(css(".viewer.negative")) == 0
}

test "a whole field can be played on a phone, and nothing runs off the side" {
  set_time_limit(120s)
  tab = open_field()
  tab.resize(360, 740)
  expect not tab.overflows_horizontally(css("html"))
  discover(tab)
  tab.type("Name", "W".repeat(24))
  tab.click("Save name")
  expect not tab.overflows_horizontally(css("html"))
  tab.click(css("[role=tab]:last-child"))
  expect not tab.overflows_horizontally(css("html"))
}

test "nothing panics when the page is used at random, from the middle of a hunt" {
  set_time_limit(120s)
  tab = helpers.open_confirmed()
  tab.set_frame_rate(4)
  tab.run_random_steps(60)
}

fn expect_comparator_in_view(tab: BrowserTab, width: Int, height: Int) {
  for target in [css("#viewer"), "Flip", "Blink"] {
    box = tab.bounding_box(target)
    expect box.x >= 0.0 and box.x + box.width <= F64(width)
    expect box.y >= 0.0 and box.y + box.height <= F64(height)
  }
}

test "on a phone that's held sideways, the whole plate, Flip and Blink are in view together" {
  tab = open_tab("/?field=deep-77")
  tab.resize(844, 390)
  expect_comparator_in_view(tab, 844, 390)
  helpers.align(tab, Field { level: :deep, number: 77 })
  expect tab.is_visible("Report a wanderer")
  expect_comparator_in_view(tab, 844, 390)
}

// These are phones and tablets both ways up, and windows on each side of the style sheet's limits.
const screens = [
  (1280, 800), (1920, 1080), (1366, 620), (320, 568), (390, 844), (768, 1024), (1024, 768),
  (568, 320), (667, 375), (844, 330), (932, 430), (960, 481), (960, 768), (960, 769), (961, 560),
  (961, 561), (1400, 400),
]

test "on each size of screen and at each stage, the whole plate, Flip and Blink are in view" {
  set_time_limit(120s)
  tab = open_field()
  for stage in [Stage.aligning, :searching, :predicting, :discovered] {
    tab.resize(1280, 800)
    if stage == :searching { helpers.align(tab) }
    if stage == :predicting { helpers.confirm(tab) }
    if stage == :discovered { helpers.expose_at(tab, helpers.true_places()[3]) }
    for (width, height) in screens {
      tab.resize(width, height)
      expect_comparator_in_view(tab, width, height)
      expect not tab.overflows_horizontally(css("html"))

      // A plate the size of a stamp would be in view too.
      expect tab.bounding_box(css("#viewer")).width >= 0.75 * F64(min(width, height))
    }
  }
}
