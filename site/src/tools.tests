import test_tabs { BrowserTab, css }
import ./helpers { click_at, notes_on, open_aligned, pencil_at, penciled_at, true_places }
import ./rules/plate { searched }

with test_tabs

const variable = Point { x: 249, y: 329 }
const wanderer = Point { x: 474, y: 268 }
const dust = [Point { x: 778, y: 249 }, Point { x: 710, y: 311 }, Point { x: 589, y: 400 }]
const unmarked: List<Text> = ["Not marked yet", "Not marked yet", "Not marked yet"]

fn marks(tab: BrowserTab) -> List<Text> { tab.texts(css(".marks span")) }

fn chosen_pencil(tab: BrowserTab) -> List<Text> {
  tab.texts(css("[aria-label=Pencil] [aria-pressed=true]"))
}

test "notes show on every plate, and the same tool removes one while the other replaces it" {
  set_time_limit(120s)
  tab = open_aligned()
  specks = [dust[0], wanderer, variable]
  pencil_at(tab, "Suspect", :first, dust[0])
  click_at(tab, wanderer)
  pencil_at(tab, "Rule out", :first, variable)
  for _ in searched {
    expect notes_on(tab, specks) == ["suspect", "suspect", "ruled out"] and marks(tab) == unmarked
    expect specks.all(it => penciled_at(tab, it).a == 0 and helpers.note_at(tab, it).a == 0)
    tab.click("Flip")
  }

  pencil_at(tab, "Rule out", :third, variable)
  for _ in searched {
    expect notes_on(tab, specks) == ["suspect", "suspect", "none"]
    tab.click("Flip")
  }

  pencil_at(tab, "Rule out", :first, dust[0])
  expect notes_on(tab, specks) == ["ruled out", "suspect", "none"]
  tab.click("Hide notes")
  expect notes_on(tab, specks) == ["none", "none", "none"]
  pencil_at(tab, "Suspect", :second, dust[1])
  expect notes_on(tab, [dust[0], wanderer, dust[1]]) == ["ruled out", "suspect", "suspect"]
}

test "ruling out and marking undo each other, cost no star, and leave no trace after the report" {
  set_time_limit(120s)
  tab = open_aligned()
  helpers.mark_each(tab, [variable, variable])
  expect marks(tab) == ["Marked", "Marked", "Not marked yet"]
  pencil_at(tab, "Rule out", :third, variable)
  expect marks(tab) == unmarked
  pencil_at(tab, "Rule out", :first, wanderer)
  expect notes_on(tab, [variable, wanderer]) == ["ruled out", "ruled out"]
  tab.click("Mark")
  helpers.mark_each(tab, true_places()[..3])
  expect notes_on(tab, [variable, wanderer]) == ["ruled out", "none"]

  // Whichever pencil was chosen last, a click now aims the telescope.
  tab.click("Rule out")
  tab.click("Report a wanderer")
  helpers.zoom_out(tab)
  expect notes_on(tab, [variable]) == ["none"] and chosen_pencil(tab) == []
  helpers.expose_at(tab, Point { x: 604, y: 238 })
  helpers.zoom_out(tab)
  expect tab.texts(css(".logbook .stars")) == ["★★★"] and notes_on(tab, [variable]) == ["none"]
}

test "a hunt opens with Mark chosen, and with its notes if it's resumed" {
  set_time_limit(120s)
  tab = helpers.open_field()
  tab.press("x")
  helpers.align(tab)
  expect chosen_pencil(tab) == ["Mark"]
  pencil_at(tab, "Suspect", :second, dust[1])
  expect chosen_pencil(tab) == ["Suspect"]
  tab.reload()
  expect chosen_pencil(tab) == ["Mark"] and notes_on(tab, [dust[1]]) == ["suspect"]
}

test "hidden notes come back at a second press or when a mark changes one, and not otherwise" {
  set_time_limit(120s)
  tab = helpers.open_after([:suspect(:first, dust[0]), :rule_out(:first, variable)])
  tab.click("Hide notes")
  tab.click("Hide notes")
  expect notes_on(tab, dust[..1]) == ["suspect"]
  tab.click("Hide notes")
  click_at(tab, dust[0])
  tab.click("Flip")
  expect notes_on(tab, dust[..1]) == ["none"] and marks(tab)[0] == "Marked"
  click_at(tab, variable)
  expect notes_on(tab, [dust[0], variable]) == ["suspect", "none"]
  expect tab.attribute("Hide notes", "aria-pressed") == "false"
}

test "a false alarm takes its specks' notes, and rubbing out the rest leaves marks and crosses" {
  set_time_limit(120s)
  tab = open_aligned()
  specks = [wanderer, dust[1], dust[2], Point { x: 379, y: 163 }]
  for i, shown in searched {
    pencil_at(tab, "Suspect", shown, specks[i])
    pencil_at(tab, "Mark", shown, specks[i])
  }

  pencil_at(tab, "Suspect", :first, specks[3])
  expect notes_on(tab, specks).all(note => note == "suspect")
  tab.click("Report a wanderer")
  verdict = "That was dust. It's on no other plate."
  expect marks(tab) == ["Marked", verdict, verdict]
  expect notes_on(tab, specks) == ["suspect", "none", "none", "suspect"]

  tab.click("Rub out all")
  tab.click("Cancel")
  expect notes_on(tab, specks) == ["suspect", "none", "none", "suspect"]
  tab.click("Rub out all")
  tab.click("Rub them out")
  expect notes_on(tab, specks).all(note => note == "none") and tab.is_disabled("Rub out all")
  expect marks(tab) == ["Marked", verdict, verdict]
  expect helpers.is_inked(tab, wanderer.plus(Point { x: 12 }))
  for crossed in dust[1..] {
    tab.press("space")
    cross = helpers.note_at(tab, crossed.plus(Point { x: 7, y: 7 }))
    expect cross.a > 100 and cross.r > cross.b + 100
  }
}
