import test_tabs { BrowserTab, css, wait }
import ./helpers { answers, open_aligned, open_field, show_catalog, shown_plate }
import ./rules/point { Point }
import ./rules/survey13 { true_places }

with test_tabs

// Presses the arrow keys to go as near as they can to a step, and returns how far they went.
fn steer(tab: BrowserTab, step: Point) -> Point {
  Point { x: steer_along(tab, step.x, "left", "right"), y: steer_along(tab, step.y, "up", "down") }
}

fn steer_along(tab: BrowserTab, distance: Int, backward: Str, forward: Str) -> Int {
  key = if distance < 0 { backward } else { forward }
  presses = (distance.abs() + 2) / 4
  for _ in 0..presses / 5 { tab.press("shift+{key}") }
  for _ in 0..presses % 5 { tab.press(key) }
  presses * (if distance < 0 { -4 } else { 4 })
}

test "a whole field can be played with the keys" {
  set_time_limit(120s)
  tab = open_field()
  for plate in [Plate.second, Plate.third] {
    _ = steer(tab, answers().offset_of(plate).times(-1))
    wait(1s)
  }

  var cursor = Point { x: 400, y: 300 }
  for place in true_places[..3] {
    cursor = cursor.plus(steer(tab, place.minus(cursor)))
    tab.press("enter")
    tab.press("space")
  }

  tab.press("r")
  _ = steer(tab, true_places[3].minus(true_places[2]))
  tab.press("enter")
  expect tab.texts(css(".logbook .stars")) == ["★★★"]

  // The shortcuts leave the name's letters alone.
  tab.type("Name", "b 1 r")
  expect tab.value("Name") == "b 1 r" and shown_plate(tab) == "IV"
}

test "Space flips after a button is clicked, but presses one that was tabbed to" {
  tab = open_aligned()
  tab.click("Hint (3)")
  tab.press("space")
  expect shown_plate(tab) == "II" and tab.is_visible("Hint (2)")
  tab.press_in("Hint (2)", "space")
  expect shown_plate(tab) == "II" and tab.is_visible("Hint (1)")
}

test "a held key flips once, and 4 doesn't unseal the fourth plate" {
  tab = open_field()
  tab.key_down("space")
  tab.key_repeat("space")
  tab.key_up("space")
  tab.press("4")
  expect shown_plate(tab) == "III"
  tab.press("1")
  expect shown_plate(tab) == "I"
}

test "the keys do nothing to the plates from the catalog" {
  tab = open_field()
  show_catalog(tab)
  tab.press("3")
  tab.click("Plates")
  expect shown_plate(tab) == "II"
}

test "+ zooms in on a keyboard where it's typed with Shift" {
  tab = open_field()
  tab.press("shift++")
  expect tab.is_enabled("Zoom out")
}

// Some controls do nothing until there's a note.
fn open_with_note() -> BrowserTab { helpers.open_after([:suspect(:first, true_places[0])]) }

fn state_of(tab: BrowserTab) -> (Text, Bool) { (tab.screen(), tab.is_enabled("Zoom out")) }

test "each key that the guide lists does something, pressed as a person types it" {
  set_time_limit(120s)
  tab = open_with_note()
  tab.click("How to play")
  listed = tab.texts(css(".keys kbd kbd"))
  tab.press("escape")
  helpers.mark_each(tab, true_places[..2])
  _ = steer(tab, true_places[2].minus(Point { x: 400, y: 300 }))

  keys = [
    "Enter", "1", "2", "3", "Space", "B", "N", "H", "+", "-", "S", "X", "M", "V", "E", "U", "W",
    "D", "Z", "Ctrl Z", "R", "4",
  ]
  expect listed.sorted() == keys.join(" ").words().list().map(key => "{key}").sorted()
  for key in keys {
    if key == "4" {
      helpers.give_up(tab)
      tab.press("1")
    }

    if key == "Ctrl Z" { tab.press("d") }
    before = state_of(tab)
    tab.press(key.lower_ascii().replace(" ", "+"))
    expect state_of(tab) != before
    if key == "E" { tab.press("escape") }
  }
}

test "Space flips after the guide has been read, and doesn't open it again" {
  tab = open_aligned()
  tab.click("How to play")
  tab.click("Close")
  tab.press("space")
  expect shown_plate(tab) == "II" and tab.count(css("dialog")) == 0
}

test "an arrow key stays with the plates after a visit to the catalog" {
  tab = open_field()
  show_catalog(tab)
  tab.click("Plates")
  tab.press("right")
  expect tab.is_visible("Eyepiece")
}

test "Space flips after a click on any control, once what that opened is closed" {
  set_time_limit(120s)
  tab = open_with_note()
  panels: List<Text> = List.filled_by(12, i => "Panel {i + 1}")
  others: List<Text> = [
    "Plates", "Catalog 0", "How to play", "Plate I, night 1", "Plate II, night 2",
    "Plate III, night 4", "Flip", "Blink", "Pace", "Negative", "Zoom in", "Zoom out", "Show all",
    "Hint (3)", "New plates", "Give up", "Copy link", "Mark", "Suspect", "Rule out", "Hide notes",
    "Rub out all", "Ruler", "Sweep", "Panel done", "Undo",
  ]

  // "Panel done" is disabled outside a sweep.
  controls = panels + others
  tab.press("w")
  expect tab.count(css("button:enabled, input")) == controls.size
  for control in controls {
    if control == "Show all" { tab.press("+") }
    tab.click(control)
    if tab.count(css("dialog")) > 0 { tab.press("escape") }
    if not tab.is_visible("Eyepiece") { tab.click("Plates") }
    before = shown_plate(tab)
    tab.press("space")
    expect shown_plate(tab) != before
  }
}

test "the arrow keys go from room to room once the tabs have been tabbed to" {
  tab = open_field()
  tab.press_in("Plates", "right")
  tab.press("left")
  expect tab.is_visible("Eyepiece") and tab.is_focused("Plates")
}
