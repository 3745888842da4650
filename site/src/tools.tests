import test_tabs { BrowserTab, css, wait }
import ./helpers {
  click_at, current_panel, marks, notes_on, open_aligned, pencil_at, note_ink_at, shows_from,
  ticked_panels,
}
import ./rules/field { Field }
import ./rules/plate { searched }
import ./rules/survey13 {
  dust_on_first, dust_on_second, dust_on_third, test_field, true_places, upper_dust, variable_star,
}

with test_tabs

const unmarked: List<Text> = ["Not marked yet", "Not marked yet", "Not marked yet"]

fn chosen_pencil(tab: BrowserTab) -> List<Text> {
  tab.texts(css("[aria-label=Pencil] [aria-pressed=true]"))
}

test "notes show on every plate, and the same tool removes one while the other replaces it" {
  set_time_limit(120s)
  tab = open_aligned()
  specks = [dust_on_first, true_places[0], variable_star]
  pencil_at(tab, "Suspect", :first, dust_on_first)
  click_at(tab, true_places[0])
  pencil_at(tab, "Rule out", :first, variable_star)
  for _ in searched {
    expect notes_on(tab, specks) == ["suspect", "suspect", "ruled out"] and marks(tab) == unmarked
    expect specks.all(it => note_ink_at(tab, it).a == 0 and helpers.overlay_at(tab, it).a == 0)
    tab.click("Flip")
  }

  pencil_at(tab, "Rule out", :third, variable_star)
  for _ in searched {
    expect notes_on(tab, specks) == ["suspect", "suspect", "none"]
    tab.click("Flip")
  }

  pencil_at(tab, "Rule out", :first, dust_on_first)
  expect notes_on(tab, specks) == ["ruled out", "suspect", "none"]
  tab.click("Hide notes")
  expect notes_on(tab, specks) == ["none", "none", "none"]
  pencil_at(tab, "Suspect", :second, dust_on_second)
  expect notes_on(tab, [dust_on_first, true_places[0], dust_on_second])
    == ["ruled out", "suspect", "suspect"]
}

test "ruling out and marking undo each other, cost no star, and leave no trace after the report" {
  set_time_limit(120s)
  tab = open_aligned()
  helpers.mark_each(tab, [variable_star, variable_star])
  expect marks(tab) == ["Marked", "Marked", "Not marked yet"]
  pencil_at(tab, "Rule out", :third, variable_star)
  expect marks(tab) == unmarked
  pencil_at(tab, "Rule out", :first, true_places[0])
  expect notes_on(tab, [variable_star, true_places[0]]) == ["ruled out", "ruled out"]
  tab.click("Mark")
  helpers.mark_each(tab, true_places[..3])
  expect notes_on(tab, [variable_star, true_places[0]]) == ["ruled out", "none"]

  // Whichever pencil was chosen last, a click now aims the telescope.
  tab.click("Rule out")
  tab.click("Report a wanderer")
  helpers.zoom_out(tab)
  expect notes_on(tab, [variable_star]) == ["none"] and chosen_pencil(tab) == []
  helpers.expose_at(tab, true_places[3])
  helpers.zoom_out(tab)
  expect tab.texts(css(".logbook .stars")) == ["★★★"] and notes_on(tab, [variable_star]) == ["none"]
}

test "a hunt opens with Mark chosen, and with its notes if it's resumed" {
  set_time_limit(120s)
  tab = helpers.open_field()
  tab.press("x")
  helpers.align(tab)
  expect chosen_pencil(tab) == ["Mark"]
  pencil_at(tab, "Suspect", :second, dust_on_second)
  expect chosen_pencil(tab) == ["Suspect"]
  tab.reload()
  expect chosen_pencil(tab) == ["Mark"] and notes_on(tab, [dust_on_second]) == ["suspect"]
}

test "hidden notes come back at a second press or when a mark changes one, and not otherwise" {
  set_time_limit(120s)
  tab = helpers.open_after([:suspect(:first, dust_on_first), :rule_out(:first, variable_star)])
  tab.click("Hide notes")
  tab.click("Hide notes")
  expect notes_on(tab, [dust_on_first]) == ["suspect"]
  tab.click("Hide notes")
  click_at(tab, dust_on_first)
  tab.click("Flip")
  expect notes_on(tab, [dust_on_first]) == ["none"] and marks(tab)[0] == "Marked"
  click_at(tab, variable_star)
  expect notes_on(tab, [dust_on_first, variable_star]) == ["suspect", "none"]
  expect tab.attribute("Hide notes", "aria-pressed") == "false"
}

test "a false alarm takes its specks' notes, and rubbing out the rest leaves marks and crosses" {
  set_time_limit(120s)
  tab = open_aligned()
  specks = [true_places[0], dust_on_second, dust_on_third, upper_dust]
  for i, shown in searched {
    pencil_at(tab, "Suspect", shown, specks[i])
    pencil_at(tab, "Mark", shown, specks[i])
  }

  pencil_at(tab, "Suspect", :first, specks[3])
  expect notes_on(tab, specks).all(note => note == "suspect")
  tab.click("Report a wanderer")
  verdict = "That was dust. It's on no other plate."
  expect marks(tab) == ["Marked", verdict, verdict]
  expect notes_on(tab, specks) == ["suspect", "none", "none", "suspect"]

  tab.click("Rub out all")
  tab.click("Cancel")
  expect notes_on(tab, specks) == ["suspect", "none", "none", "suspect"]
  tab.click("Rub out all")
  tab.click("Rub them out")
  expect notes_on(tab, specks).all(note => note == "none") and tab.is_disabled("Rub out all")
  expect marks(tab) == ["Marked", verdict, verdict]
  expect helpers.is_inked(tab, true_places[0].plus(Point { x: 12 }))
  for crossed in [dust_on_second, dust_on_third] {
    tab.press("space")
    cross = helpers.overlay_at(tab, crossed.plus(Point { x: 7, y: 7 }))
    expect cross.a > 100 and cross.r > cross.b + 100
  }
}

const deep = Field { level: :deep, number: 77 }

test "notes and ticks outlast the tab, the settings don't, and giving up puts the tools away" {
  set_time_limit(120s)
  first = open_aligned()
  pencil_at(first, "Suspect", :first, dust_on_first)
  pencil_at(first, "Rule out", :first, variable_star)
  for label in ["Ruler", "Hide notes", "Sweep", "Panel done", "Panel done"] { first.click(label) }
  first.close()

  tab = helpers.open_field()
  expect notes_on(tab, [dust_on_first, variable_star]) == ["suspect", "ruled out"]
  expect ticked_panels(tab) == [1, 2] and tab.attribute("Ruler", "aria-pressed") == "false"
  click_at(tab, true_places[0])
  expect marks(tab)[0] == "Marked"
  tab.click("Sweep")
  expect current_panel(tab) == ["3"] and shows_from(tab, test_field, Point { x: 400 })

  helpers.give_up(tab)
  before = (tab.screen(), tab.stored(:session, "speck-hunt"))
  for key in ["d", "w", "s", "x", "m", "v", "e", "u"] {
    tab.press(key)
    expect (tab.screen(), tab.stored(:session, "speck-hunt")) == before
  }

  expect notes_on(tab, [dust_on_first, variable_star]) == ["none", "none"]
    and tab.count(css(".toolbox")) == 0
  expect shows_from(tab, test_field, Point {}, scale: 1)
}

test "the sweep goes round the panels while Blink keeps its pace, and then starts again" {
  set_time_limit(120s)
  tab = helpers.open_after([], deep)
  swept = "It's all been swept. Sweep again to start afresh."
  tab.click("Blink")
  tab.click("Sweep")
  expect shows_from(tab, deep, Point {})
  tab.click("Panel 12")
  expect shows_from(tab, deep, Point { x: 400, y: 300 }) and current_panel(tab) == ["12"]

  // Blink flips every 500ms, so a press that restarted its pause would stop it flipping at all.
  wait(50ms)
  for done in 0..12 {
    expect helpers.shown_plate(tab) == searched[done / 5].numeral and not tab.is_visible(swept)
    tab.click("Panel done")
    if done < 11 { expect current_panel(tab) == ["{done + 1}"] }
    wait(100ms)
  }

  expect tab.is_visible(swept) and shows_from(tab, deep, Point {}, scale: 1)
  expect ticked_panels(tab).size == 12 and tab.attribute("Blink", "aria-pressed") == "true"
  tab.click("Panel 5, ticked")
  expect shows_from(tab, deep, Point { x: 200, y: 100 }) and not tab.is_visible(swept)
  tab.click("Zoom in")
  expect ticked_panels(tab) == [1, 2, 3, 4, 6, 7, 8, 9, 10, 11, 12]
  expect current_panel(tab) == [] and tab.is_disabled("Panel done")

  for label in ["Sweep", "Panel done", "Sweep"] { tab.click(label) }
  expect ticked_panels(tab) == [] and current_panel(tab) == ["1"]
  tab.reload()
  expect ticked_panels(tab) == []
}

type Departure = drag | wheel | zoom_out | show_all | arrows

test "each way to pan or zoom leaves the sweep and keeps the ticks, but a click stays in it" {
  set_time_limit(120s)
  tab = helpers.open_after([:tick(1)])
  for departure in Departure.all {
    tab.click("Sweep")
    click_at(tab, Point { x: 548, y: 536 })
    expect current_panel(tab) == ["2"]
    match departure {
      :drag => helpers.drag_by(tab, Point { x: 60 })
      :wheel => tab.scroll_by(css("#viewer"), 0.0, 100.0)
      :zoom_out => tab.press("-")
      :show_all => tab.click("Show all")
      :arrows => for _ in 0..2 { tab.press("shift+down") }
    }

    tab.press("d")
    expect current_panel(tab) == [] and ticked_panels(tab) == [1]
  }

  expect marks(tab)[0] == "Marked"
}

test "the keys' cursor starts afresh in each panel, and stays in the sweep at the plate's edge" {
  set_time_limit(120s)
  tab = helpers.open_after([])
  tab.press("w")
  for _ in 0..11 { tab.press("shift+left") }
  expect current_panel(tab) == ["1"]
  tab.press("d")
  tab.press("enter")
  tab.press("right")
  expect current_panel(tab) == ["2"] and marks(tab) == unmarked
}
