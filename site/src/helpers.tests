// What the page's tests share.
import json
import test_tabs { BrowserTab, TestColor, css, open_blank_tab, open_tab, wait }
import ./paint/numerals { Numeral }
import ./rules/field { Field }
import ./rules/hint { Region }
import ./rules/hunt { Hunt }
import ./rules/move { Journal, Move }
import ./rules/plate { Plate }
import ./rules/point { Point }
import ./rules/survey13 { test_field, true_places }

// The same puzzle as the page has, from which a test can read the answers.
pub fn answers() -> Hunt { Hunt(test_field) }

pub fn open_field() -> BrowserTab { open_tab("/?field={test_field.code()}") }

pub fn open_on_phone(size: (Int, Int) = (360, 740), field: Field = test_field) -> BrowserTab {
  tab = open_blank_tab()
  tab.add_touch_screen()
  tab.resize(size.0, size.1)
  tab.visit("/?field={field.code()}")
  tab
}

// The tab's own copy of its hunt.
pub fn journal_of(tab: BrowserTab) -> Journal {
  saved = tab.stored(:session, "speck-hunt") else panic("the tab has no hunt")
  json.try_decode<Journal>(saved) else panic("it can't be read")
}

pub fn title(tab: BrowserTab) -> Text { tab.texts(css(".logbook > header h2"))[0] }

pub fn is_at(tab: BrowserTab, step: Str) -> Bool {
  tab.has_text(css(".logbook [aria-current]"), step)
}

// What the logbook says of each plate's mark.
pub fn marks(tab: BrowserTab) -> List<Text> { tab.texts(css(".marks span")) }

// The Catalog tab has no steady label to click, since that includes the number of worlds.
pub fn show_catalog(tab: BrowserTab) { tab.click(css("[role=tab]:last-child")) }

// Goes to the catalog, and reads its worlds' names from the top.
pub fn listed_names(tab: BrowserTab) -> List<Text> {
  show_catalog(tab)
  tab.texts(css(".title b"))
}

pub fn rename_listed(tab: BrowserTab, name: Str, new_name: Str) {
  show_catalog(tab)
  tab.click("Rename {name}")
  tab.type("Name", new_name)
  tab.click("Save name")
}

pub fn shown_plate(tab: BrowserTab) -> Text {
  tab.texts(css(".plate[aria-pressed=true] b")).join(" ")
}

// Where a place on the plate is in the viewer, while that isn't zoomed in.
pub fn pixel_of(tab: BrowserTab, place: Point) -> (F64, F64) {
  scale = tab.bounding_box(css("#viewer")).width / 800.0
  (F64(place.x) * scale, F64(place.y) * scale)
}

pub fn color_at(tab: BrowserTab, place: Point) -> TestColor {
  (x, y) = pixel_of(tab, place)
  tab.color_at(css("#photograph"), x, y)
}

pub fn is_lit(tab: BrowserTab, place: Point) -> Bool { color_at(tab, place).g > 110 }

// Whether the bright stars are where they'd be if the eyepiece showed the plate from this corner.
pub fn shows_from(tab: BrowserTab, field: Field, corner: Point, scale: Int = 2) -> Bool {
  stars = Hunt(field).sky.lights.filter(it => it.nature is :star and 8 <= it.radius <= 12)
  seen = stars.map(it => it.place.minus(corner).times(scale)).filter(it => plate.is_inside(it, 5))
  seen[..8].all(place => is_lit(tab, place))
}

pub fn point_at(tab: BrowserTab, place: Point) {
  (x, y) = pixel_of(tab, place)
  tab.point_at(css("#viewer"), x, y)
}

pub fn drag_by(tab: BrowserTab, step: Point) {
  start = Point { x: 400, y: 300 }
  point_at(tab, start)
  tab.pointer_down()
  point_at(tab, start.plus(step))
  tab.pointer_up()
}

pub fn align(tab: BrowserTab, field: Field = test_field) {
  for plate in [Plate.second, Plate.third] {
    drag_by(tab, Hunt(field).offset_of(plate).times(-1))
    wait(1s)
  }
}

pub fn open_aligned() -> BrowserTab {
  tab = open_field()
  align(tab)
  tab
}

// Opens a kept hunt, in which the plates were lined up and then these moves were made.
pub fn open_after(moves: [Move], field: Field = test_field) -> BrowserTab {
  loose = Hunt(field)
  nudges = Plate.all.map(plate => Move.nudge(plate, loose.offset_of(plate).times(-1)))
  tab = open_blank_tab()
  tab.store(:local, "speck-hunt/{field.code()}", json.encode(Journal {
    field,
    moves: nudges + moves,
  }))

  tab.visit("/?field={field.code()}")
  tab
}

pub fn overlay_at(tab: BrowserTab, place: Point) -> TestColor {
  (x, y) = pixel_of(tab, place)
  tab.color_at(css("#overlay"), x, y)
}

// Whether there's a bold stroke here.
pub fn is_inked(tab: BrowserTab, place: Point) -> Bool { overlay_at(tab, place).a > 220 }

// Whether the eyepiece is clear in each corner of this part of it, and dim just to the left.
pub fn shows_box(tab: BrowserTab, box: Region) -> Bool {
  tab.hover("Flip")
  [box.top + 6, box.bottom - 6].all(y => {
    [box.left + 6, box.right - 6].all(x => overlay_at(tab, Point { x, y }).a == 0)
      and overlay_at(tab, Point { x: box.left - 6, y }).a > 100
  })
}

fn is_green(tab: BrowserTab, place: Point) -> Bool {
  color = overlay_at(tab, place)
  color.a > 200 and color.g > color.r + 40
}

// Whether the ruler's ring is here. A speck may have made a gap on one side of it.
pub fn is_ringed(tab: BrowserTab, center: Point) -> Bool {
  sides = [Point { x: 22 }, Point { x: -22 }, Point { y: 22 }, Point { y: -22 }]
  sides.count(side => is_green(tab, center.plus(side))) >= 3
}

pub fn note_ink_at(tab: BrowserTab, place: Point) -> TestColor {
  (x, y) = pixel_of(tab, place)
  tab.color_at(css("#notes"), x, y)
}

// What's drawn round each speck: a suspect's diamond, a ruled-out place's square, or nothing.
pub fn notes_on(tab: BrowserTab, specks: [Point]) -> List<Text> {
  specks.map(speck => {
    if is_outlined(tab, speck, [Point { x: 9, y: 9 }, Point { x: 17 }]) {
      "suspect"
    } else if is_outlined(tab, speck, [Point { x: 11, y: 10 }, Point { x: 11 }]) {
      "ruled out"
    } else {
      "none"
    }
  })
}

// A neighbor may have made a gap on one side.
fn is_outlined(tab: BrowserTab, speck: Point, steps: [Point]) -> Bool {
  steps.all(step => [step, step.times(-1)].any(it => note_ink_at(tab, speck.plus(it)).a > 60))
}

// Counts the upright strokes that a line through a numeral crosses, `drop` pixels below its middle.
pub fn count_strokes(tab: BrowserTab, canvas: Str, numeral: Numeral, pixel: F64, drop: F64) -> Int {
  left = (F64(numeral.center.x) - numeral.across) / pixel
  y = F64(numeral.center.y) / pixel + drop
  samples = (4.0 * numeral.across / pixel).to_int() else panic("it has no width")
  inked = List.filled_by(samples, i => tab.color_at(css(canvas), left + F64(i) / 2.0, y).a > 100)
  var strokes = 0
  for i in 1..samples {
    if inked[i] and not inked[i - 1] { strokes += 1 }
  }

  strokes
}

// Chooses a pencil, and clicks a place on a plate with it.
pub fn pencil_at(tab: BrowserTab, pencil: Str, shown: Plate, place: Point) {
  tab.click(pencil)
  tab.press("{Int(shown) + 1}")
  click_at(tab, place)
}

pub fn click_at(tab: BrowserTab, place: Point) {
  point_at(tab, place)
  tab.pointer_down()
  tab.pointer_up()
}

// Clicks a place on each of the three plates, which ends with the first in view again.
pub fn mark_each(tab: BrowserTab, places: [Point]) {
  for place in places {
    click_at(tab, place)
    tab.click("Flip")
  }
}

pub fn zoom_out(tab: BrowserTab) {
  while tab.is_enabled("Zoom out") { tab.click("Zoom out") }
}

pub fn confirm(tab: BrowserTab) {
  mark_each(tab, true_places[..3])
  tab.click("Report a wanderer")
  zoom_out(tab)
}

pub fn open_confirmed() -> BrowserTab {
  tab = open_aligned()
  confirm(tab)
  tab
}

pub fn expose_at(tab: BrowserTab, place: Point) {
  click_at(tab, place)
  tab.click("Expose plate IV")
}

// Plays the test field from the start, without a slip.
pub fn discover(tab: BrowserTab) {
  align(tab)
  confirm(tab)
  expose_at(tab, true_places[3])
}

pub fn give_up(tab: BrowserTab) {
  tab.click("Give up")
  tab.click("Show me")
}

pub fn ticked_panels(tab: BrowserTab) -> List<Int> {
  List.filled_by(12, i => i + 1).filter(panel => tab.is_visible("Panel {panel}, ticked"))
}

pub fn current_panel(tab: BrowserTab) -> List<Text> { tab.texts(css(".map [aria-current]")) }
