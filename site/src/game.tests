import test_tabs { BrowserTab, css, open_blank_tab, open_tab }
import ./helpers { click_at, expose_at, marks, open_aligned, open_confirmed, shown_plate, title }
import ./rules/point { Point }
import ./rules/survey13 { true_places }

with test_tabs

test "a reload keeps the plates in line, with their marks and hints" {
  tab = open_aligned()
  click_at(tab, true_places[0])
  tab.click("Hint (3)")
  tab.reload()
  expect marks(tab) == ["Marked", "Not marked yet", "Not marked yet"]
  expect tab.is_visible("Hint (2)") and shown_plate(tab) == "I"
}

test "a reload doesn't give back an exposure" {
  tab = open_confirmed()
  expose_at(tab, true_places[0])
  tab.reload()
  expect tab.is_visible("It wasn't there. You have time for 2 exposures.")
}

fn expect_same_after_reload(tab: BrowserTab) {
  before = tab.texts(css(".logbook"))
  tab.reload()
  expect tab.texts(css(".logbook")) == before
}

test "a reload after any kind of move changes nothing, and the slips still cost their stars" {
  set_time_limit(120s)
  tab = open_aligned()
  expect_same_after_reload(tab)
  dust = helpers.answers().sky.lights.first_where(light => light.nature == :dust(:first))
    else panic("there's no dust")
  helpers.mark_each(tab, [dust.place, true_places[1], true_places[2]])
  tab.click("Report a wanderer")
  expect_same_after_reload(tab)
  tab.click("Hint (3)")
  click_at(tab, true_places[0])
  tab.click("Report a wanderer")
  expect_same_after_reload(tab)
  helpers.zoom_out(tab)
  expose_at(tab, true_places[0])
  click_at(tab, true_places[3])
  expect_same_after_reload(tab)
  tab.click("Expose plate IV")
  expect_same_after_reload(tab)
  expect tab.texts(css(".logbook .stars")) == ["★☆☆"]
}

test "a reload keeps a field that has no link, and a link to another field replaces it" {
  tab = open_tab("/")
  opened = title(tab)
  helpers.give_up(tab)
  tab.reload()
  expect title(tab) == opened and tab.is_visible("This one got away")
  tab.visit("/?field=deep-5")
  expect title(tab) == "Deep field No. 5" and shown_plate(tab) == "II"
}

test "the game can be played when what was saved is damaged, or nothing can be saved" {
  tab = open_blank_tab()
  tab.store(:session, "speck-hunt", `{"field": 7}`)
  tab.store(:local, "speck-catalog", "oops")
  tab.set_storage_full(true)
  tab.visit("/?field=survey-13")
  helpers.discover(tab)
  expect tab.texts(css(".world h4")) == ["Alaepe"]
}

test "a discovery that the catalog has lost is entered again at a reload" {
  tab = helpers.open_field()
  helpers.discover(tab)
  tab.store(:local, "speck-catalog", `{"entries": []}`)
  expect tab.texts(css(".badge")) == ["0"]
  tab.store_file("speck-catalog-backup", none)
  tab.reload()
  expect tab.texts(css(".badge")) == ["1"]
}

test "a bright field's link has the nights and the wanderer that the first version gave it" {
  tab = open_tab("/?field=bright-7")
  expect tab.texts(css(".night")) == ["Night 1", "Night 2", "Night 3", "Night 5"]
  helpers.align(tab, Field { level: :bright, number: 7 })
  helpers.mark_each(tab, [
    Point { x: 687, y: 354 },
    Point { x: 646, y: 328 },
    Point { x: 605, y: 302 },
  ])
  tab.click("Report a wanderer")
  helpers.zoom_out(tab)
  expose_at(tab, Point { x: 523, y: 250 })
  expect tab.texts(css(".logbook .stars")) == ["★★★"]
}

test "a reload keeps a hunt of more than a hundred moves" {
  set_time_limit(120s)
  tab = helpers.open_field()
  for _ in 0..60 {
    tab.press("right")
    tab.press("left")
  }

  helpers.align(tab)
  click_at(tab, true_places[0])
  tab.reload()
  expect helpers.is_at(tab, "Find the wanderer")
  expect marks(tab) == ["Marked", "Not marked yet", "Not marked yet"]
  expect helpers.is_inked(tab, true_places[0].plus(Point { x: 12 }))
}
