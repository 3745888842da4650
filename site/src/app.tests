import test_tabs { BrowserTab, css, open_tab, role }
import ./helpers { discover, open_field, shown_plate }
import ./rules/field { Field }

with test_tabs

test "the guide opens, keeps the keys from the plates, and closes" {
  tab = open_field()
  tab.click("How to play")
  expect tab.texts(css(".specimens b")) == ["The wanderer", "Dust", "A variable star", "A star"]
  expect tab.has_text(css(".keys"), "Take a hint")
  tab.press("3")
  tab.press("escape")
  expect tab.count(role(:dialog)) == 0 and shown_plate(tab) == "II"
}

test "the negative is switched by its button and by its key" {
  tab = open_field()
  tab.click("Negative")
  expect tab.count(css(".viewer.negative")) == 1
  tab.press("n")
  expect tab.count(css(".viewer.negative")) == 0
}

test "a whole field can be played on a phone, and nothing runs off the side" {
  set_time_limit(120s)
  tab = open_field()
  tab.resize(360, 740)
  expect not tab.overflows_horizontally(css("html"))
  discover(tab)
  tab.type("Name", "W".repeat(24))
  tab.click("Save name")
  expect not tab.overflows_horizontally(css("html"))
  tab.click(css("[role=tab]:last-child"))
  expect not tab.overflows_horizontally(css("html"))
}

test "nothing panics when the page is used at random, from the middle of a hunt" {
  set_time_limit(120s)
  tab = helpers.open_confirmed()
  tab.set_frame_rate(4)
  tab.run_random_steps(60)
}

fn expect_comparator_in_view(tab: BrowserTab, width: Int, height: Int) {
  for target in [css("#viewer"), "Flip", "Blink"] {
    box = tab.bounding_box(target)
    expect box.x >= 0.0 and box.x + box.width <= F64(width)
    expect box.y >= 0.0 and box.y + box.height <= F64(height)
  }
}

test "on a phone that's held sideways, the whole plate, Flip and Blink are in view together" {
  tab = open_tab("/?field=deep-77")
  tab.resize(844, 390)
  expect_comparator_in_view(tab, 844, 390)
  helpers.align(tab, Field { level: :deep, number: 77 })
  expect tab.is_visible("Report a wanderer")
  expect_comparator_in_view(tab, 844, 390)
}
