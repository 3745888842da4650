const uneven = Nights { second: 1, third: 3, fourth: 5 }

fn at(x: Int, y: Int) -> Point { Point { x, y } }

test "the ring goes by the nights, on whichever plate is left, or on II" {
  (a, b, c) = (at(778, 249), at(710, 311), at(589, 400))
  expect read(a, b, none, uneven) == :ring(:third, at(574, 435))
  expect read(a, none, c, uneven) == :ring(:second, at(715, 299))
  expect read(a, b, c, uneven) == :ring(:second, at(715, 299))
  expect read(none, b, c, uneven) == :ring(:first, at(771, 267))
  expect read(none, b, none, uneven) == :too_few_marks
}

test "a half goes upward, even at the plate's edges" {
  expect read(none, at(0, 0), at(1, 1), uneven) == :ring(:first, at(0, 0))
  expect read(none, at(0, 0), at(2, 1), uneven) == :off_plate(:first)
  expect read(none, at(799, 599), at(797, 597), uneven) == :ring(:first, at(800, 600))
  expect read(none, at(800, 300), at(799, 300), uneven) == :off_plate(:first)
  expect read(none, at(400, 600), at(400, 599), uneven) == :off_plate(:first)
}

test "a speck hasn't moved just when the two marks that are worked from coincide" {
  (star, other) = (at(249, 329), at(279, 329))
  expect read(star, star, none, uneven) == :unmoved and read(star, other, star, uneven) == :unmoved
  expect read(star, star, other, uneven) == :ring(:second, at(259, 329))
}
