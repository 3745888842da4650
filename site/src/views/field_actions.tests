import test_tabs { BrowserTab, css, open_tab }
import ../helpers { is_inked, is_lit, open_confirmed, open_field, shown_plate, title }
import ../rules/point { Point }
import ../rules/survey13 { true_places }

with test_tabs

test "new plates start from the beginning, at the level that was chosen" {
  tab = open_confirmed()
  tab.click("Blink")
  tab.click("New plates")
  tab.click("Cancel")
  expect title(tab) == "Survey field No. 13"
  tab.click("New plates")
  tab.click("Deep field")
  expect title(tab).starts_with("Deep field")
  expect shown_plate(tab) == "II" and tab.count(css(".logbook .done")) == 0
  expect tab.attribute("Blink", "aria-pressed") == "false"
}

test "giving up asks first, shows the wanderer on plates that are in line, and earns nothing" {
  tab = open_field()
  tab.click("Give up")
  tab.click("Keep looking")
  expect not tab.is_visible("This one got away")
  tab.click("Give up")
  tab.click("Show me")
  expect tab.is_visible("This one got away") and tab.texts(css(".badge")) == ["0"]
  tab.click("Plate II, night 2")
  expect is_lit(tab, true_places[1]) and is_inked(tab, true_places[1].plus(Point { y: 12 }))
}

test "a copied link opens the same field for a friend" {
  tab = open_tab("/")
  expect title(tab).starts_with("Bright field")
  tab.click("Copy link")
  (_, query) = (tab.copied() else "").cut('?')
  expect title(open_tab("/?{query else ""}", browser: "friend")) == title(tab)
}

test "a damaged link says so, and opens a field anyway" {
  tab = open_tab("/?field=deep-oops")
  expect title(tab).starts_with("Bright field")
  expect tab.is_visible("That link doesn't name a field, so here's another.")
}

test "new plates outlast a reload, and keep the path of the link that was opened" {
  tab = open_tab("/index.html?field=survey-13")
  tab.click("New plates")
  tab.click("Deep field")
  chosen = title(tab)
  expect tab.address() == "/index.html"
  tab.reload()
  expect title(tab) == chosen
}
