import test_tabs { BrowserTab, css, open_blank_tab, role }
import ../helpers { discover, listed_names, open_aligned, open_field, show_catalog }
import ../rules/survey13 { true_places }

with test_tabs

const two_worlds = `
  {"entries": [
    {"field": {"level": "deep", "number": 7}, "name": "Slowcoach", "found_on": "2027-01-02", "rating": 1, "motion": 40},
    {"field": {"level": "bright", "number": 90}, "name": "Zip", "found_on": "2027-02-10", "rating": 3, "motion": 100}
  ]}
  `

fn open_catalog(saved: Str) -> BrowserTab {
  tab = open_blank_tab()
  tab.store(:local, "speck-catalog", saved)
  tab.visit("/?field=survey-13")
  show_catalog(tab)
  tab
}

test "the catalog lists each world's figures, newest first" {
  tab = open_catalog(two_worlds)
  expect listed_names(tab) == ["Zip", "Slowcoach"] and tab.texts(css("[role=tab] .badge")) == ["2"]
  expect not tab.has_text(css(".catalog"), "can't be read")
  expect tab.texts(css(".title small")) == ["Bright field No. 90", "Deep field No. 7"]
  cells = tab.texts(css("tbody tr > *"))
  expect cells[1..6] == ["No. 2", "35 AU", "207 years", "★★★", "Feb 10, 2027"]
  expect cells[8..13] == ["No. 1", "89 AU", "840 years", "★☆☆", "Jan 2, 2027"]
  tab.click("World")
  expect listed_names(tab) == ["Slowcoach", "Zip"]
}

// An entry doesn't keep its portrait, which is painted again from its field each time.
test "a world has the portrait that the first version gave it" {
  tab = open_catalog(two_worlds)
  for (row, x, y, red, green, blue) in [
    (1, 20.8, 20.8, 180, 161, 122),
    (1, 18.2, 31.2, 200, 182, 136),
    (2, 20.8, 20.8, 206, 192, 162),
    (2, 18.2, 31.2, 178, 171, 110),
  ] {
    // Browsers round their blending differently.
    seen = tab.color_at(css("tbody tr:nth-child({row}) .portrait"), x, y)
    expect (seen.r - red).abs() <= 4 and (seen.g - green).abs() <= 4 and (seen.b - blue).abs() <= 4
  }
}

test "renaming changes one world and lasts, and Cancel changes none" {
  tab = open_catalog(two_worlds)
  tab.click("Rename Zip")
  tab.type("Name", "Oops")
  tab.click("Cancel")
  tab.click("Rename Slowcoach")
  expect tab.value("Name") == "Slowcoach"
  tab.type("Name", "Tortoise")
  tab.click("Save name")
  expect tab.count(role(:dialog)) == 0
  tab.reload()
  expect listed_names(tab) == ["Zip", "Tortoise"]
}

test "a discovery is added to the others, even if it's never named" {
  tab = open_catalog(two_worlds)
  tab.click("Plates")
  discover(tab)
  expect listed_names(tab) == ["Alaepe", "Zip", "Slowcoach"]
  expect tab.texts(css("tbody tr > *"))[1..6]
    == ["No. 3", "67 AU", "548 years", "★★★", "Mar 1, 2027"]
}

test "two tabs that are open at once both keep their discoveries" {
  player = open_field()
  librarian = open_catalog(two_worlds)
  librarian.click("Rename Zip")
  librarian.type("Name", "Hare")
  discover(player)
  librarian.click("Save name")
  expect listed_names(librarian) == ["Alaepe", "Hare", "Slowcoach"]
}

test "Rename's box follows another tab's rename too, until it's edited" {
  (tab, other) = (open_catalog(two_worlds), open_catalog(two_worlds))
  tab.click("Rename Zip")
  helpers.rename_listed(other, "Zip", "Hare")
  expect tab.value("Name") == "Hare"
  tab.type("Name", "Dash")
  helpers.rename_listed(other, "Hare", "Bolt")
  expect tab.value("Name") == "Dash" and tab.is_visible("Rename Bolt")
}

test "an empty catalog leads back to the plates, which are as they were left" {
  tab = open_aligned()
  show_catalog(tab)
  tab.click("Back to the plates")
  expect tab.count(css(".logbook .done")) == 1 and helpers.is_lit(tab, true_places[0])
}

// A tab that's still open when a level is added would find this, and so would a rollback.
test "one entry that can't be read doesn't cost the player the rest of the catalog" {
  tab = open_catalog(two_worlds.replace("bright", "abyss"))
  expect listed_names(tab) == ["Slowcoach"] and tab.has_text(css(".catalog"), "can't be read")
  tab.click("Plates")
  discover(tab)
  tab.reload()
  expect listed_names(tab) == ["Alaepe", "Slowcoach"]
  expect (tab.stored(:local, "speck-catalog") else "").contains("Zip")
}

test "on a desktop, there's a margin between the table's edges and what's in its rows" {
  tab = open_catalog(two_worlds)
  edges = tab.bounding_box(css("table"))
  boxes = tab.bounding_boxes(css("tbody .portrait, tbody button"))
  expect boxes.size == 4
  for box in boxes {
    expect box.x >= edges.x + 10.0 and box.x + box.width <= edges.x + edges.width - 10.0
  }
}
