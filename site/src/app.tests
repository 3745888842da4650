import test_tabs { css, role }
import ./helpers { discover, open_field, shown_plate }

with test_tabs

test "the guide opens, keeps the keys from the plates, and closes" {
  tab = open_field()
  tab.click("How to play")
  expect tab.texts(css(".specimens b")) == ["The wanderer", "Dust", "A variable star", "A star"]
  expect tab.has_text(css(".keys"), "Take a hint")
  tab.press("3")
  tab.press("escape")
  expect tab.count(role(:dialog)) == 0 and shown_plate(tab) == "II"
}

test "the negative is switched by its button and by its key" {
  tab = open_field()
  tab.click("Negative")
  expect tab.count(css(".viewer.negative")) == 1
  tab.press("n")
  expect tab.count(css(".viewer.negative")) == 0
}

test "a whole field can be played on a phone, and nothing runs off the side" {
  set_time_limit(120s)
  tab = open_field()
  tab.resize(360, 740)
  expect not tab.overflows_horizontally(css("html"))
  discover(tab)
  tab.type("Name", "W".repeat(24))
  tab.click("Save name")
  expect not tab.overflows_horizontally(css("html"))
  tab.click(css("[role=tab]:last-child"))
  expect not tab.overflows_horizontally(css("html"))
}

test "nothing panics when the page is used at random, from the middle of a hunt" {
  set_time_limit(120s)
  tab = helpers.open_confirmed()
  tab.set_frame_rate(4)
  tab.run_random_steps(60)
}
