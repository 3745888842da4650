import test_tabs { open_tab, wait }
import ../helpers { click_at, drag_by, note_at }
import ../rules/field { Field }

with test_tabs

test "the numeral of plate I's mark doesn't cover the wanderer on plate II" {
  hunt = Hunt(Field { level: :deep, number: 412 })
  tab = open_tab("/?field=deep-412")
  for loose in [Plate.second, Plate.third] {
    drag_by(tab, hunt.offset_of(loose).times(-1))
    wait(1s)
  }

  click_at(tab, hunt.sky.wanderer.place_on(:first))
  tab.click("Flip")
  expect note_at(tab, hunt.sky.wanderer.place_on(:second)).a == 0
}
