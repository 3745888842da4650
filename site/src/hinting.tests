import random { Rng }
import test_tabs { BrowserTab, css }
import ./helpers { drag_by }
import ./rules/field { Field, Level }
import ./rules/hunt { Hunt }
import ./rules/point { Point }
import ./rules/sweep { Panel }

with test_tabs

// Shows a panel, or zooms in near the box, and returns the part of the plate that shows.
fn look_about(tab: BrowserTab, box: Region, edit rng: Rng) -> Region {
  if rng.below(3) == 0 {
    chosen = Panel(1 + rng.below(12))
    tab.click("Panel {chosen}")
    return sweep.region_of(chosen)
  }

  helpers.zoom_out(tab)
  scale = 2 + 2 * rng.below(2)
  for _ in 0..scale / 2 { tab.click("Zoom in") }
  (half_x, half_y) = (400 / scale, 300 / scale)
  x = ((box.left + box.right) / 2 + rng.below(half_x) - half_x / 2).clamp(half_x, 800 - half_x)
  y = ((box.top + box.bottom) / 2 + rng.below(half_y) - half_y / 2).clamp(half_y, 600 - half_y)
  for _ in 0..scale { drag_by(tab, Point { x: 400 - x, y: 300 - y }) }
  Region { left: x - half_x, top: y - half_y, right: x + half_x, bottom: y + half_y }
}

test "from any view, a hint's whole box shows, and the view changes only if it has to" {
  set_time_limit(180s)
  level = each(Level.all)
  var rng = random.new(Int(level)), outcomes = Set<Bool>()
  for number in 1..=5 {
    field = Field { level, number }
    tab = helpers.open_after([], field)
    for hints in 1..=3 {
      box = hint.region(Hunt(field).sky.wanderer, hints)
      seen = look_about(tab, box, edit rng)
      swept = helpers.current_panel(tab)
      if rng.below(2) == 0 { tab.press("h") } else { tab.click("Hint ({4 - hints})") }

      fits = seen.has(Point { x: box.left, y: box.top })
        and seen.has(Point { x: box.right, y: box.bottom })
      outcomes.add(fits)
      expect tab.is_enabled("Zoom out") == fits
      expect helpers.current_panel(tab) == if fits { swept } else { [] }
    }

    tab.close()
  }

  expect outcomes.size == 2
}

test "a hint's box is brought into the window, if the page was scrolled away from it" {
  set_time_limit(120s)
  size = each((320, 568), (960, 769))
  tab = helpers.open_after([])
  tab.resize(size.0, size.1)
  tab.scroll_by(css(".logbook [aria-current] .toolbox"), 0.0, 1000.0)
  expect tab.bounding_box(css("#viewer")).y < -100.0
  tab.press("h")
  expect tab.bounding_box(css("#viewer")).y > -1.0 and tab.is_visible("Hint (2)")
}
