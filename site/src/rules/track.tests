const even = Nights { second: 1, third: 2, fourth: 3 }
const uneven = Nights { second: 1, third: 4, fourth: 6 }

fn at(x: Int, y: Int) -> Point { Point { x, y } }

test "the wanderer goes further when more nights pass" {
  track = Track { start: at(100, 200), step: at(20, -10), nights: uneven }
  places = Plate.all.map(plate => track.place_on(plate))
  expect places == [at(100, 200), at(120, 190), at(180, 160), at(220, 140)]
}

test "a run has to keep time with the nights" {
  expect is_run(at(0, 0), at(100, 0), at(200, 0), even)
  expect not is_run(at(0, 0), at(100, 0), at(200, 0), uneven)
  expect is_run(at(0, 0), at(50, 0), at(200, 0), uneven)
}

test "a run may be crooked by twelve units, and no more" {
  expect is_run(at(0, 0), at(50, 12), at(200, 0), uneven)
  expect not is_run(at(0, 0), at(50, 13), at(200, 0), uneven)
}

test "neither standing still nor doubling back is a run" {
  expect not is_run(at(70, 70), at(70, 70), at(70, 70), even)
  expect not is_run(at(0, 0), at(200, 0), at(100, 0), even)
}
