import test_tabs { css, role }
import ../helpers { open_field, shown_plate }

with test_tabs

test "the guide opens, keeps the keys from the plates, and closes" {
  tab = open_field()
  tab.click("How to play")
  expect tab.texts(css(".specimens b")) == ["The wanderer", "Dust", "A variable star", "A star"]
  expect tab.has_text(css(".keys"), "Take a hint")
  tab.press("3")
  tab.press("escape")
  expect tab.count(role(:dialog)) == 0 and shown_plate(tab) == "II"
}

test "the guide warns of the two kinds of run that are left in the sky" {
  tab = open_field()
  tab.click("How to play")
  expect tab.has_text(role(:dialog), "a star is on every plate, so it can't be the wanderer")
  expect tab.has_text(role(:dialog), "Even steps over uneven nights aren't steady motion")
}

test "the guide explains the three tools" {
  tab = open_field()
  tab.click("How to play")
  expect tab.texts(css(".help p b")) == ["The pencil", "The ruler", "The sweep"]
}

test "the guide explains Undo, and which moves are final" {
  tab = open_field()
  tab.click("How to play")
  expect tab.has_text(role(:dialog), "Undo takes back your last mark, note, tick, nudge or aim")
  expect tab.has_text(role(:dialog), "Some moves are final: a hint, a report, an exposure")
}
