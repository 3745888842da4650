import test_tabs { BrowserTab, css, open_tab }
import ../helpers {
  align, confirm, discover, expose_at, listed_names, open_confirmed, open_field, rename_listed,
}
import ../rules/point { Point }
import ../rules/survey13 { true_places }

with test_tabs

// The test field's wanderer goes 26 units across and 6 up each night, which is 53 arcseconds.
test "a discovery shows the world's figures" {
  tab = open_field()
  discover(tab)
  expect tab.texts(css(".facts dd")) == ["53\u{2033} a night", "67 AU", "548 years"]
  expect tab.name_of(css(".logbook .stars")) == "3 of 3 stars"
  expect tab.color_at(css(".logbook .portrait"), 45.0, 45.0).a == 255
}

test "a miss costs a star" {
  tab = open_confirmed()
  expose_at(tab, true_places[0])
  expose_at(tab, true_places[3])
  expect tab.texts(css(".logbook .stars")) == ["★★☆"]
}

test "a world can be given any name but a blank or a very long one" {
  tab = open_field()
  discover(tab)
  for refused in ["   ", "An unreasonably long name"] {
    tab.type("Name", refused)
    expect tab.is_disabled("Save name") and tab.is_visible("A name has from 1 to 24 characters.")
  }

  tab.type("Name", " Far Hope ")
  tab.press("enter")
  expect tab.texts(css(".world h4")) == ["Far Hope"]
}

test "a second discovery of the same field finds the first one's entry" {
  set_time_limit(120s)
  first = open_field()
  discover(first)
  first.type("Name", "Far Hope")
  first.click("Save name")

  second = open_field()
  discover(second)
  expect second.texts(css(".world h4")) == ["Far Hope"]
}

test "with storage full, a name isn't said to be in the catalog until there's room for it" {
  tab = open_field()
  tab.set_storage_full(true)
  discover(tab)
  tab.type("Name", "Far Hope")
  tab.click("Save name")
  expect tab.has_text(css("body"), "couldn't be saved")
  expect not tab.is_visible("Far Hope is in your catalog.")
  tab.set_storage_full(false)
  tab.click("Save name")
  expect tab.is_visible("Far Hope is in your catalog.")
}

test "a name that's typed is kept, whether new plates come next or the tab closes" {
  set_time_limit(120s)
  tab = open_field()
  discover(tab)
  tab.type("Name", " Far Hope ")
  if each(true, false) {
    tab.click("New plates")
    tab.click("Deep field")
    expect listed_names(tab) == ["Far Hope"]
  }

  tab.close()
  expect listed_names(open_tab("/")) == ["Far Hope"]
}

fn delete_letters(tab: BrowserTab) {
  tab.press_in("Name", "end")
  for _ in tab.value("Name").chars { tab.press("backspace") }
  expect tab.value("Name") == ""
}

test "while the box is blank or too long, the world has the name that it had before the edit" {
  set_time_limit(120s)
  tab = open_field()
  discover(tab)
  delete_letters(tab)
  expect listed_names(open_tab("/")) == ["Alaepe"]
  tab.type("Name", "An unreasonably long name")
  expect tab.texts(css(".world h4")) == ["Alaepe"]

  // Saving ends an edit, and so does leaving the box.
  for (name, control) in [("Far Hope", "Save name"), ("Near Hope", "Flip")] {
    tab.type("Name", name)
    tab.click(control)
    delete_letters(tab)
    expect tab.texts(css(".world h4")) == [name]
  }

  tab.type("Name", "Last Hope")
  tab.press("enter")
  delete_letters(tab)
  expect listed_names(tab) == ["Last Hope"]
  tab.click("Rename Last Hope")
  tab.type("Name", "Other")
  tab.click("Cancel")
  expect listed_names(tab) == ["Last Hope"] and listed_names(open_tab("/")) == ["Last Hope"]
}

fn heading_and_box(tab: BrowserTab) -> (Text, Text) {
  (tab.texts(css(".world h4"))[0], tab.value("Name"))
}

test "the name box follows another tab's rename, unless it has been changed to something else" {
  set_time_limit(120s)
  player = open_field()
  discover(player)
  librarian = open_tab("/")
  rename_listed(librarian, "Alaepe", "Other")
  expect heading_and_box(player) == ("Other", "Other")
  player.click("Save name")
  expect heading_and_box(player) == ("Other", "Other") and listed_names(librarian) == ["Other"]
  player.type("Name", "   ")
  player.click("Flip")
  rename_listed(librarian, "Other", "Third")
  expect heading_and_box(player) == ("Third", "   ")
}

test "the logbook blames the dawn after three misses, but not after giving up" {
  set_time_limit(120s)
  dawn = "Dawn came before the telescope found it."
  tab = open_confirmed()
  for x in [100, 200, 300] { expose_at(tab, Point { x, y: 100 }) }
  expect tab.has_text(css(".logbook"), dawn)
  tab.reload()
  expect tab.has_text(css(".logbook"), dawn) and listed_names(tab) == []

  quitter = open_field()
  expect helpers.is_at(quitter, "Line up the plates")
  helpers.give_up(quitter)
  expect quitter.is_visible("This one got away") and not quitter.has_text(css(".logbook"), "Dawn")
}
