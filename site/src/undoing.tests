import test_tabs { BrowserTab, css, open_tab, wait }
import ./helpers {
  click_at, current_panel, is_inked, is_ringed, marks, notes_on, open_after, open_aligned,
  open_field, pencil_at, shown_plate, shows_from, ticked_panels,
}
import ./rules/move { Move }
import ./rules/point { Point }
import ./rules/survey13 {
  dust_on_first, dust_on_second, middle_dust, test_field, true_places, upper_dust, variable_star,
}
import ./rules/plate

with test_tabs

fn marked(tab: BrowserTab) -> List<Bool> { marks(tab).map(it => it == "Marked") }

fn said(tab: BrowserTab) -> Text { tab.texts(css(".taken-back p")).join(" ") }

test "Z puts back a mark that was replaced, and the ruler's ring, while Blink runs on" {
  set_time_limit(120s)
  tab = open_aligned()
  tab.click("Ruler")
  helpers.mark_each(tab, true_places[..2])
  pencil_at(tab, "Mark", :first, middle_dust)
  expect is_ringed(tab, Point { x: 660, y: 324 })
  for key in ["3", "b", "z"] { tab.press(key) }
  expect shown_plate(tab) == "III" and tab.attribute("Blink", "aria-pressed") == "true"
  expect is_ringed(tab, true_places[2]) and not is_ringed(tab, Point { x: 660, y: 324 })
  expect said(tab) == "Took back a mark on I."
  wait(550ms)
  expect shown_plate(tab) == "I" and is_inked(tab, true_places[0].plus(Point { x: 12 }))
}

// This reaches far enough to take in a note's numeral.
fn note_ink_round(tab: BrowserTab, speck: Point) -> List<Int> {
  (x, y) = helpers.pixel_of(tab, speck)
  List.filled_by(9 * 33, i => {
    tab.color_at(css("#notes"), x + F64(i % 33 * 2 - 32), y + F64(i / 33 * 8 - 32)).a
  })
}

test "undoing a ruling out brings back the marks, and the suspect with its own numeral" {
  set_time_limit(120s)
  tab = open_aligned()
  helpers.mark_each(tab, [variable_star, variable_star])
  pencil_at(tab, "Suspect", :second, variable_star)
  suspected = note_ink_round(tab, variable_star)
  pencil_at(tab, "Rule out", :third, variable_star)
  expect marked(tab) == [false, false, false]
  tab.click("Undo")
  expect marked(tab) == [true, true, false] and note_ink_round(tab, variable_star) == suspected
  tab.click("Undo")
  expect marked(tab) == [true, true, false] and notes_on(tab, [variable_star]) == ["none"]
  tab.click("Undo")
  expect marked(tab) == [true, false, false] and shown_plate(tab) == "III"

  // The samples above can tell one numeral from another.
  pencil_at(tab, "Mark", :second, variable_star)
  pencil_at(tab, "Suspect", :third, variable_star)
  expect note_ink_round(tab, variable_star) != suspected
}

test "one Ctrl+Z brings back all that was rubbed out, and undoing a note shows the hidden ones" {
  set_time_limit(120s)
  tab = open_after([:suspect(:first, dust_on_first), :suspect(:first, upper_dust)])
  specks = [dust_on_first, upper_dust, variable_star]
  pencil_at(tab, "Rule out", :first, variable_star)
  tab.click("Rub out all")
  tab.click("Rub them out")
  expect notes_on(tab, specks) == ["none", "none", "none"]
  tab.press(each("ctrl+z", "meta+z"))
  expect notes_on(tab, specks) == ["suspect", "suspect", "ruled out"]
  tab.click("Hide notes")
  tab.click("Undo")
  expect notes_on(tab, specks) == ["suspect", "suspect", "none"]
}

test "undoing Panel done shows that panel again, and undoing a new sweep brings back the ticks" {
  set_time_limit(120s)
  tab = open_after([])
  for label in ["Panel 5", "Panel done"] { tab.click(label) }
  expect current_panel(tab) == ["6"] and ticked_panels(tab) == [5]
  tab.click("Undo")
  expect current_panel(tab) == ["5"] and ticked_panels(tab) == []
  expect shows_from(tab, test_field, Point { x: 200, y: 100 })

  for _ in 0..12 { tab.click("Panel done") }
  tab.click("Sweep")
  expect ticked_panels(tab) == []
  tab.click("Undo")
  expect ticked_panels(tab).size == 12 and shows_from(tab, test_field, Point {})
  expect tab.is_visible("It's all been swept. Sweep again to start afresh.")
  tab.click("Panel 9, ticked")
  tab.click("Undo")
  expect ticked_panels(tab).size == 12 and shows_from(tab, test_field, Point { x: 400, y: 200 })
}

test "what isn't a move is neither taken back nor disturbed" {
  set_time_limit(120s)
  tab = open_after([:suspect(:first, dust_on_first), :mark(:first, middle_dust)])
  for key in ["2", "w", "x", "v", "u", "z"] { tab.press(key) }
  expect marked(tab) == [false, false, false] and shown_plate(tab) == "II"
  expect current_panel(tab) == ["1"] and shows_from(tab, test_field, Point {})
  for label in ["Rule out", "Hide notes", "Ruler"] {
    expect tab.attribute(label, "aria-pressed") == "true"
  }
}

test "undoing goes on after a reload or by the link, but not from the catalog or a dialog" {
  set_time_limit(120s)
  first = open_aligned()
  specks = [dust_on_first, upper_dust, middle_dust, dust_on_second]
  for speck in specks[..3] { pencil_at(first, "Suspect", :first, speck) }
  first.click("Undo")
  first.close()

  tab = open_field()
  expect notes_on(tab, specks) == ["suspect", "suspect", "none", "none"]
  pencil_at(tab, "Suspect", :second, dust_on_second)
  tab.reload()
  for _ in 0..2 { tab.click("Undo") }
  for opener in ["Catalog 0", "How to play", "New plates", "Give up", "Rub out all"] {
    tab.click(opener)
    for key in ["z", "ctrl+z"] { tab.press(key) }
    if opener == "Catalog 0" { tab.click("Plates") } else { tab.press("escape") }
    expect notes_on(tab, specks) == ["suspect", "none", "none", "none"]
  }
}

fn is_second_at(tab: BrowserTab, shift: Int) -> Bool {
  hunt = helpers.answers()
  stars = hunt.sky.lights.filter(it => it.radius > 12 and plate.is_inside(it.place, 90))
  offset = hunt.offset_of(:second).plus(Point { x: shift })
  stars[..3].all(star => helpers.color_at(tab, star.place.plus(offset)).r > 200)
}

test "a loose plate goes back to where it began, and its hunt is still the one that's resumed" {
  set_time_limit(120s)
  first = open_field()
  expect first.is_disabled("Undo")
  helpers.drag_by(first, Point { x: 40 })
  expect is_second_at(first, 40) and not is_second_at(first, 0)
  first.click("Undo")
  expect is_second_at(first, 0) and first.is_disabled("Undo")
  expect said(first) == "Took back a nudge of plate II."
  first.close()
  for tab in [open_tab("/"), open_field()] {
    expect helpers.title(tab) == "Survey field No. 13"
    expect is_second_at(tab, 0) and tab.is_disabled("Undo")
  }
}

test "undoing a mark and an aim costs no star" {
  set_time_limit(120s)
  tab = open_aligned()
  click_at(tab, middle_dust)
  tab.click("Undo")
  helpers.confirm(tab)
  click_at(tab, true_places[3])
  click_at(tab, Point { x: 640, y: 200 })
  tab.click("Undo")
  expect is_inked(tab, Point { x: 618, y: 238 }) and not is_inked(tab, Point { x: 654, y: 200 })
  expect said(tab) == "Took back the last aim."
  tab.click("Expose plate IV")
  expect tab.texts(css(".logbook .stars")) == ["★★★"]

  tab.type("Name", "Oz")
  tab.press("z")
  expect tab.value("Name") == "Ozz" and tab.is_disabled("Undo")
}

test "each arrow key's aim is undone by itself, and with none left Enter exposes nothing" {
  set_time_limit(120s)
  tab = helpers.open_confirmed()
  for key in ["shift+right", "shift+right", "z"] { tab.press(key) }
  expect tab.is_enabled("Expose plate IV") and tab.is_enabled("Undo")
  tab.press("z")
  expect tab.is_disabled("Expose plate IV") and tab.is_disabled("Undo")
  expect said(tab) == "Took back the last aim."
  tab.press("enter")
  expect tab.is_visible("You have time for 3 exposures.")
}

test "the page says what each undo took back, until the next move or new plates" {
  set_time_limit(120s)
  moves: List<(Move, Text)> = [
    (:mark(:third, variable_star), "a mark on III"),
    (:mark(:third, variable_star), "removing the mark on III"),
    (:suspect(:second, variable_star), "a suspect on II"),
    (:suspect(:first, variable_star), "removing a note"),
    (:rule_out(:first, variable_star), "ruling out a speck"),
    (:rule_out(:first, variable_star), "removing a note"),
    (:rule_out(:first, dust_on_first), "ruling out a speck"),
    (:suspect(:first, dust_on_first), "a suspect on I"),
    (:rub_out_notes, "rubbing out the notes"),
    (:tick(7), "the tick on panel 7"),
    (:untick(7), "unticking panel 7"),
    (:tick(2), "the tick on panel 2"),
    (:clear_ticks, "clearing the ticks"),
  ]

  tab = open_after(moves.map(it => it.0))
  for (_, words) in moves.reversed() {
    tab.click("Undo")
    expect said(tab) == "Took back {words}."
  }

  tab.click("Panel done")
  expect said(tab) == ""
  for label in ["Undo", "New plates", "Bright field"] { tab.click(label) }
  expect said(tab) == ""
}

fn expect_no_undo(tab: BrowserTab) {
  before = (tab.screen(), tab.stored(:session, "speck-hunt"))
  for key in ["z", "ctrl+z"] { tab.press(key) }
  expect (tab.screen(), tab.stored(:session, "speck-hunt")) == before and tab.is_disabled("Undo")
}

test "a seated plate, a hint, a report and a miss all stand, and the slips cost their stars" {
  set_time_limit(120s)
  tab = open_aligned()
  expect_no_undo(tab)
  click_at(tab, dust_on_first)
  tab.click("Hint (3)")
  expect_no_undo(tab)
  tab.click("Flip")
  helpers.mark_each(tab, true_places[1..3])
  tab.click("Report a wanderer")
  tab.reload()
  expect_no_undo(tab)
  click_at(tab, true_places[0])
  tab.click("Report a wanderer")
  expect_no_undo(tab)
  helpers.zoom_out(tab)
  helpers.expose_at(tab, variable_star)
  expect_no_undo(tab)
  helpers.expose_at(tab, true_places[3])
  expect tab.texts(css(".logbook .stars")) == ["★☆☆"]
}

test "neither giving up nor new plates can be undone" {
  set_time_limit(120s)
  tab = open_after([:mark(:first, dust_on_first)])
  if each(true, false) {
    helpers.give_up(tab)
  } else {
    for label in ["New plates", "Bright field"] { tab.click(label) }
  }

  expect_no_undo(tab)
}

test "a held key undoes once, and so does Enter when it's held on the button" {
  set_time_limit(120s)
  tab = open_after([:tick(1), :tick(2), :tick(3)])
  key = each("z", "enter")
  if key == "enter" { tab.focus("Undo") }
  tab.key_down(key)
  tab.key_repeat(key)
  tab.key_up(key)
  tab.press("ctrl+shift+z")
  expect ticked_panels(tab) == [1, 2]
}
