import test_tabs { css, open_blank_tab, open_tab }
import ./helpers { click_at, expose_at, open_aligned, open_confirmed, shown_plate, true_places }

with test_tabs

test "a reload keeps the plates in line, with their marks and hints" {
  tab = open_aligned()
  click_at(tab, true_places()[0])
  tab.click("Hint (3)")
  tab.reload()
  expect tab.texts(css(".marks span")) == ["Marked", "Not marked yet", "Not marked yet"]
  expect tab.is_visible("Hint (2)") and shown_plate(tab) == "I"
}

test "a reload doesn't give back an exposure" {
  tab = open_confirmed()
  expose_at(tab, true_places()[0])
  tab.reload()
  expect tab.is_visible("It wasn't there. You have time for 2 exposures.")
}

test "a reload keeps a field that has no link, and a link to another field replaces it" {
  tab = open_tab("/")
  title = tab.texts(css(".logbook h2"))
  tab.click("Give up")
  tab.click("Show me")
  tab.reload()
  expect tab.texts(css(".logbook h2")) == title and tab.is_visible("This one got away")
  tab.visit("/?field=deep-5")
  expect tab.texts(css(".logbook h2")) == ["Deep field No. 5"] and shown_plate(tab) == "II"
}

test "the game can be played when what was saved is damaged, or nothing can be saved" {
  tab = open_blank_tab()
  tab.store(:session, "speck-hunt", `{"field": 7}`)
  tab.store(:local, "speck-catalog", "oops")
  tab.set_storage_full(true)
  tab.visit("/?field=survey-13")
  helpers.discover(tab)
  expect tab.texts(css(".world h4")) == ["Alaepe"]
}

test "a discovery that the catalog has lost is entered again at a reload" {
  tab = helpers.open_field()
  helpers.discover(tab)
  tab.store(:local, "speck-catalog", `{"entries": []}`)
  expect tab.texts(css(".badge")) == ["0"]
  tab.reload()
  expect tab.texts(css(".badge")) == ["1"]
}
