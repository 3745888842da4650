// The sweep goes over the plate a panel at a time. The panels are the same in every field.
import ./hint { Region }
import ./plate { Plate }
import ./sky { Sky }

pub const panel_count = 12
pub const panel_width = 400
const panel_height = 300

// They're numbered in reading order, three to a row.
pub type Panel = Int where 1 <= it <= panel_count

pub fn region_of(panel: Panel) -> Region {
  claim result.left == [0, 200, 400, 0, 200, 400, 0, 200, 400, 0, 200, 400][panel - 1]
  claim result.top == [0, 0, 0, 100, 100, 100, 200, 200, 200, 300, 300, 300][panel - 1]
  claim result.right == result.left + 400 and result.bottom == result.top + 300

  (left, top) = (200 * ((panel - 1) % 3), 100 * ((panel - 1) / 3))
  Region { left, top, right: left + panel_width, bottom: top + panel_height }
}

// The first unticked panel from `start` on, wrapping round.
pub fn next_unticked(ticks: Set<Panel>, start: Panel) -> Panel? {
  claim (result is none) == every panel: Panel { ticks.has(panel) }
  claim if result is some(next) {
    not ticks.has(next) and every panel: Panel {
      if (panel < start, panel) < (next < start, next) { ticks.has(panel) }
    }
  }

  for panel in start..=panel_count {
    if not ticks.has(panel) { return panel }
  }

  for panel in 1..start {
    if not ticks.has(panel) { return panel }
  }

  none
}

spec fn holds_well(box: Region, sky: Sky, plate: Plate) -> Bool {
  place = sky.wanderer.track.place_on(plate)
  box.left + 12 <= place.x <= box.right - 12 and box.top + 12 <= place.y <= box.bottom - 12
}

// The panels overlap by 200 units, which leaves room for a path of 176. A test sees that no field's
// is longer.
pub proof fn some_panel_holds_the_wanderer(sky: Sky) {
  spec track = sky.wanderer.track

  require track.step.x.abs() * track.nights.third <= 176
  require track.step.y.abs() * track.nights.third <= 176

  claim any panel: Panel {
    every plate: Plate { plate == :fourth or holds_well(region_of(panel), sky, plate) }
  }
}
