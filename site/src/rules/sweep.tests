import ./field { Field }
import ./helpers { aligned_hunt }
import ./hunt { Hunt }
import ./move { apply }
import ./plate { searched }

fn ticks_on(panels: [Panel]) -> Set<Panel> { Set.of(panels) }

test "the next panel is the first that's unticked, wrapping round" {
  expect next_unticked(ticks_on([1, 2, 4]), 1) == 3 and next_unticked(ticks_on([1, 2, 4]), 4) == 5
  expect next_unticked(ticks_on([1, 11, 12]), 11) == 2
  expect next_unticked(ticks_on([1, 2, 3, 4, 5, 6, 7, 8, 9, 10, 11, 12]), 5) is none
}

test "only the last panel holds the wanderer of deep-77" {
  wanderer = Hunt(Field { level: :deep, number: 77 }).sky.wanderer
  for panel in 1..=12 {
    expect searched.all(plate => region_of(panel).has(wanderer.place_on(plate))) == (panel == 12)
  }
}

test "a panel is ticked, unticked and cleared only during the search" {
  var hunt = aligned_hunt(), loose = Hunt(hunt.field)
  apply(edit loose, :tick(3))
  expect loose.ticks.is_empty()
  for panel in [3, 12, 3, 5] { apply(edit hunt, :tick(panel)) }
  apply(edit hunt, :untick(5))
  expect hunt.ticks == ticks_on([3, 12])
  apply(edit hunt, :clear_ticks)
  expect hunt == aligned_hunt()
}
