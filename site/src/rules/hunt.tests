import ./helpers { aligned_hunt, confirmed_hunt, expose_beside, mark_wanderer }

fn Hunt.dust_on(self, plate: Plate) -> Light {
  @sky.lights.first_where(light => light.nature == :dust(plate)) else panic("there's no dust")
}

test "a plate clicks into place from four units away, but not from five" {
  var hunt = Hunt(Field { level: :bright, number: 1 })
  hunt.nudge(:second, Point { x: 5 }.minus(hunt.offset_of(:second)))
  expect hunt.offset_of(:second) == Point { x: 5 }
  hunt.nudge(:second, Point { x: -1 })
  expect hunt.is_seated(:second) and hunt.stage == :aligning
  hunt.nudge(:third, hunt.offset_of(:third).times(-1))
  expect hunt.stage == :searching
}

test "a plate can't be pushed off the stage, and nothing can be marked yet" {
  var hunt = Hunt(Field { level: :bright, number: 1 })
  hunt.nudge(:third, Point { x: 900, y: -900 })
  expect hunt.offset_of(:third) == Point { x: 60, y: -60 }
  mark_wanderer(edit hunt)
  expect searched.all(plate => hunt.mark_on(plate) is none)
}

test "a mark jumps to the nearest speck, and marking it again rubs it out" {
  var hunt = aligned_hunt()
  place = hunt.sky.wanderer.place_on(:second)
  hunt.mark(:second, place.plus(Point { x: 4, y: -5 }))
  expect hunt.mark_on(:second) == place and hunt.mark_on(:first) is none
  hunt.mark(:second, place)
  expect hunt.mark_on(:second) is none
}

test "dust can be marked only on its own plate" {
  hunt = aligned_hunt()
  dust = hunt.dust_on(:third).place
  expect hunt.speck_near(:third, dust) == dust and hunt.speck_near(:first, dust) != dust
}

test "a report needs all three marks" {
  var hunt = aligned_hunt()
  mark_wanderer(edit hunt, [:first, :third])
  hunt.report()
  expect hunt.stage == :searching and hunt.false_alarms == 0
}

test "a false alarm rubs out only the wrong mark, and says what it was on" {
  var hunt = aligned_hunt()
  dust = hunt.dust_on(:second)
  mark_wanderer(edit hunt, [:first, :third])
  hunt.mark(:second, dust.place)
  hunt.report()
  expect hunt.stage == :searching and hunt.false_alarms == 1 and hunt.rating() == 2
  expect hunt.mistakes == [Mistake { plate: :second, light: dust }]

  mark_wanderer(edit hunt, [:second])
  hunt.report()
  expect hunt.stage == :predicting
}

test "a prediction may be out by fourteen units, and no more" {
  var hunt = confirmed_hunt()
  expose_beside(edit hunt, 15)
  expect hunt.stage == :predicting and hunt.misses.size == 1
  expose_beside(edit hunt, 14)
  expect hunt.stage == :discovered and hunt.rating() == 2
}

test "exposing twice doesn't waste a second plate on the same miss" {
  var hunt = confirmed_hunt()
  expose_beside(edit hunt, 30)
  hunt.expose()
  expect hunt.misses.size == 1
}

test "after three misses the wanderer is lost for good" {
  var hunt = confirmed_hunt()
  for _ in 0..3 { expose_beside(edit hunt, 30) }
  expose_beside(edit hunt, 0)
  expect hunt.stage == :lost
}

test "a discovery can't be given up, and a field that's given up can't be won" {
  var won = confirmed_hunt(), abandoned = confirmed_hunt()
  expose_beside(edit won, 0)
  won.give_up()
  abandoned.give_up()
  expose_beside(edit abandoned, 0)
  expect won.stage == :discovered and abandoned.stage == :lost
}

test "each hint is inside the one before, and costs some of the rating" {
  var hunt = aligned_hunt(Field { level: :deep, number: each(1..=5) })
  var outer = Region { left: 0, top: 0, right: 800, bottom: 600 }
  expect hunt.hinted_region() is none and hunt.rating() == 3
  for rating in [2, 2, 1] {
    hunt.take_hint()
    inner = hunt.hinted_region() else panic("there's no hint")
    expect inner != outer and outer.has(Point { x: inner.left, y: inner.top })
    expect outer.has(Point { x: inner.right, y: inner.bottom }) and hunt.rating() == rating
    outer = inner
  }

  expect not hunt.can_take_hint()
}
