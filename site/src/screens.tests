// How the page fits each size of screen, and how it plays there by touch.
import json
import test_tabs { BoundingBox, BrowserTab, css, open_blank_tab, open_tab, wait }
import ./helpers { discover, open_field, open_on_phone, show_catalog, shown_plate }
import ./rules/field { Field }
import ./rules/hunt { Stage }
import ./rules/move { Journal, Move }
import ./rules/point { Point }
import ./rules/survey13 { dust_on_first, test_field, true_places }

with test_tabs

test "a whole field can be played on a phone, and nothing runs off the side" {
  set_time_limit(120s)
  tab = open_field()
  tab.resize(360, 740)
  expect not tab.overflows_horizontally(css("html"))
  discover(tab)
  tab.type("Name", "W".repeat(24))
  tab.click("Save name")
  expect not tab.overflows_horizontally(css("html"))
  show_catalog(tab)
  expect not tab.overflows_horizontally(css("html"))
}

fn expect_comparator_in_view(tab: BrowserTab, width: Int, height: Int) {
  expect_in_view(tab, [css("#viewer"), "Flip", "Blink", "Undo"], width, height)
}

fn expect_in_view(tab: BrowserTab, targets: [Text], width: Int, height: Int) {
  for target in targets {
    box = tab.bounding_box(target)
    expect box.x >= 0.0 and box.x + box.width <= F64(width)
    expect box.y >= 0.0 and box.y + box.height <= F64(height)
  }
}

test "on a phone that's held sideways, the whole plate, Flip and Blink are in view together" {
  tab = open_tab("/?field=deep-77")
  tab.resize(844, 390)
  expect_comparator_in_view(tab, 844, 390)
  helpers.align(tab, Field { level: :deep, number: 77 })
  expect tab.is_visible("Report a wanderer")
  expect_comparator_in_view(tab, 844, 390)
}

// In a short window the logbook scrolls, and hides what's past its own edge.
fn expect_tools_in_view(tab: BrowserTab, width: Int, height: Int) {
  logbook = tab.bounding_box(css(".logbook"))
  bottom = min(height, (logbook.y + logbook.height).to_int_clamped(0, 10_000))
  expect_in_view(tab, ["Mark", "Suspect", "Rule out", "Sweep", "Panel done"], width, bottom)
  expect not tab.overflows_horizontally(css(".logbook"))
}

const deep = Field { level: :deep, number: 77 }
const deep_wanderer = Point { x: 715, y: 537 }

fn expect_suspected_and_swept(tab: BrowserTab) {
  expect shown_plate(tab) == "II" and tab.attribute("Rule out", "aria-pressed") == "true"
  expect helpers.ticked_panels(tab) == [1] and helpers.current_panel(tab) == ["2"]
  tab.press("-")
  expect helpers.notes_on(tab, [deep_wanderer]) == ["suspect"]
}

test "on a phone either way up, the tools work by touch with the comparator in view" {
  set_time_limit(120s)
  (width, height) = each((390, 800), (844, 390))
  tab = open_on_phone(size: (width, height), field: deep)
  helpers.align(tab, deep)
  start = tab.bounding_box("Suspect")
  for label in ["Suspect", "Flip", "Rule out", "Sweep", "Panel done"] {
    tab.tap(label)
    if label == "Suspect" {
      (x, y) = helpers.pixel_of(tab, deep_wanderer)
      tab.finger_down(css("#viewer"), x, y)
      tab.finger_up()
    }

    // A tap scrolls to its target if it has to.
    expect tab.bounding_box("Suspect") == start
    expect_comparator_in_view(tab, width, height)
    expect_tools_in_view(tab, width, height)
  }

  expect_in_view(tab, [css(".map"), "Report a wanderer"], width, height)
  expect_suspected_and_swept(tab)
}

test "on a phone either way up, a tap on Undo removes a note, and all of it stays in view" {
  set_time_limit(120s)
  (width, height) = each((390, 800), (844, 390))
  tab = open_on_phone(size: (width, height))
  helpers.align(tab)
  start = tab.bounding_box("Suspect")
  tab.tap("Suspect")
  (x, y) = helpers.pixel_of(tab, dust_on_first)
  tab.finger_down(css("#viewer"), x, y)
  tab.finger_up()
  expect helpers.notes_on(tab, [dust_on_first]) == ["suspect"]
  tab.tap("Undo")
  expect helpers.notes_on(tab, [dust_on_first]) == ["none"] and tab.bounding_box("Suspect") == start
  expect_comparator_in_view(tab, width, height)
  expect_tools_in_view(tab, width, height)
}

test "on each size of screen, the words for an undo are in view, and clear of the plate and tools" {
  set_time_limit(120s)
  tab = open_blank_tab()
  if each(false, true) { tab.add_touch_screen() }
  tab.visit("/?field=survey-13")
  helpers.align(tab)
  helpers.click_at(tab, true_places[0])
  tab.press("z")
  for (width, height) in screens {
    tab.resize(width, height)
    expect_in_view(tab, [css(".taken-back p")], width, height)
    words = tab.bounding_box(css(".taken-back p"))
    for target in [css("#viewer"), "Flip", "Blink", "Undo", css(".toolbox")] {
      expect not words.overlaps(tab.bounding_box(target))
    }
  }
}

test "on a desktop, the tools work by keys alone" {
  set_time_limit(120s)
  tab = helpers.open_after([], deep)
  tab.press("s")
  for _ in 0..16 { tab.press("shift+right") }
  for _ in 0..12 { tab.press("shift+down") }
  for key in ["left", "up", "enter", "space", "x", "w", "d", "u"] { tab.press(key) }
  expect tab.attribute("Ruler", "aria-pressed") == "true"
  expect_comparator_in_view(tab, 1280, 800)
  expect_in_view(tab, [css(".toolbox"), "Report a wanderer", "Give up"], 1280, 800)
  expect_suspected_and_swept(tab)
  tab.press_in("Panel 1, ticked", "enter")
  expect helpers.ticked_panels(tab) == [] and helpers.current_panel(tab) == ["1"]
}

// These are phones and tablets both ways up, and windows on each side of the style sheet's limits.
const screens = [
  (1280, 800), (1920, 1080), (1366, 620), (320, 568), (390, 844), (768, 1024), (1024, 768),
  (568, 320), (667, 375), (844, 330), (932, 430), (960, 481), (960, 768), (960, 769), (961, 560),
  (961, 561), (1400, 400),
]

test "on each size of screen and at each stage, the plate, Flip, Blink and Undo are in view" {
  set_time_limit(120s)
  tab = open_blank_tab()

  // A touch screen has larger controls.
  if each(false, true) { tab.add_touch_screen() }
  tab.visit("/?field=survey-13")
  for stage in [Stage.aligning, :searching, :predicting, :discovered] {
    tab.resize(1280, 800)
    if stage == :searching { helpers.align(tab) }
    if stage == :predicting { helpers.confirm(tab) }
    if stage == :discovered { helpers.expose_at(tab, true_places[3]) }
    for (width, height) in screens {
      tab.resize(width, height)
      expect_comparator_in_view(tab, width, height)
      expect not tab.overflows_horizontally(css("html"))

      // That one isn't a phone, and its whole logbook is below the fold.
      if stage == :searching and (width, height) != (960, 769) {
        expect_tools_in_view(tab, width, height)
      }

      // A plate the size of a stamp would be in view too.
      expect tab.bounding_box(css("#viewer")).width >= 0.75 * F64(min(width, height))
    }
  }
}

// Touches a point of the window, whatever is there.
fn touch(tab: BrowserTab, x: F64, y: F64) {
  page = tab.bounding_box(css("html"))
  tab.finger_down(css("html"), x - page.x, y - page.y)
  tab.finger_up()
}

test "on a phone either way up, a few nudges too many take no hint" {
  set_time_limit(120s)
  (width, height) = each((390, 800), (844, 390))
  tab = open_on_phone(size: (width, height))
  helpers.drag_by(tab, helpers.answers().offset_of(:second).times(-1))
  wait(1s)
  for _ in 0..4 { tab.tap("Nudge up") }
  for _ in 0..4 { tab.tap("Nudge right") }
  button = tab.bounding_box("Nudge right")
  for _ in 0..4 {
    touch(tab, button.x + button.width / 2.0, button.y + button.height / 2.0)
    wait(1s)
  }

  expect helpers.is_at(tab, "Find the wanderer")
  expect tab.texts(css(".instructions .row button"))[1] == "Hint (3)"
  tab.tap("Hint (3)")
  expect tab.is_visible("Hint (2)")
}

// A browser gives a finger's tap to a button that it only just misses.
fn within_reach_of(box: BoundingBox) -> BoundingBox {
  BoundingBox {
    x: box.x - 20.0,
    y: box.y - 20.0,
    width: box.width + 40.0,
    height: box.height + 40.0,
  }
}

test "on each size of screen, nothing that can cost a star comes to where a nudge button was" {
  set_time_limit(180s)
  tab = open_blank_tab()
  if each(false, true) { tab.add_touch_screen() }
  scroll = each(0.0, 90.0, 1000.0)
  moves: List<Move> = [
    :nudge(:second, Point { x: 17, y: -4 }),
    :nudge(:third, Point { x: 10, y: -13 }),
  ]
  for (width, height) in screens.list() + [(390, 800), (844, 390), (360, 740)] {
    tab.resize(width, height)
    tab.store(:session, "speck-hunt", json.encode(Journal { field: test_field, moves }))
    tab.visit("/")
    tab.scroll_by(css(".logbook [aria-current] h3"), 0.0, scroll)
    spots = tab.bounding_boxes(css(".pad button"))
    tab.press("right")
    wait(1s)

    // A report needs marks, which only a tap on the plate can make.
    expect tab.is_disabled("Report a wanderer")
    for costly in ["Hint (3)", "Give up", "New plates", css("#viewer")] {
      box = tab.bounding_box(costly)
      if spots.any(spot => within_reach_of(spot).overlaps(box)) {
        panic("{costly} is under the finger at {width} by {height}")
      }
    }
  }
}
