import test_tabs { css, role }
import ./helpers { discover, open_field, shown_plate }

with test_tabs

test "the guide opens, keeps the keys from the plates, and closes" {
  tab = open_field()
  tab.click("How to play")
  expect tab.texts(css(".specimens b")) == ["The wanderer", "Dust", "A variable star", "A star"]
  expect tab.has_text(css(".keys"), "Take a hint")
  tab.press("3")
  tab.press("escape")
  expect tab.count(role(:dialog)) == 0 and shown_plate(tab) == "II"
}

test "the negative is switched by its button and by its key" {
  tab = open_field()
  tab.click("Negative")
  expect tab.count(css(".viewer.negative")) == 1
  tab.press("n")
  expect tab.count(css(".viewer.negative")) == 0
}
