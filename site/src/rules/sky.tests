import ./light { Nature }
import ./plate { Nights }

// The wanderer is at 100, 140, 180 and then 220 across, and always 100 down.
fn empty_sky() -> Sky {
  nights = Nights { second: 1, third: 2, fourth: 3 }
  track = Track { start: Point { x: 100, y: 100 }, step: Point { x: 40 }, nights }
  Sky(Wanderer { track, radius: 6 })
}

fn light_at(x: Int, y: Int, nature: Nature) -> Light {
  Light { place: Point { x, y }, radius: 5, nature }
}

test "no star may cover the wanderer on any plate" {
  x = each(100, 140, 180, 220)
  var sky = empty_sky()
  expect not sky.admit(light_at(x, 117, :star))
  expect sky.admit(light_at(x, 118, :star))
}

test "dust can't lie where another plate has dust, or on a star" {
  var sky = empty_sky()
  expect sky.admit(light_at(400, 400, :dust(:first))) and sky.admit(light_at(500, 400, :star))
  expect not sky.admit(light_at(403, 400, :dust(:second)))
  expect not sky.admit(light_at(500, 405, :dust(:second)))
}

test "the speck that would complete a run of dust is left out" {
  var sky = empty_sky()
  expect sky.admit(light_at(300, 400, :dust(:first)))
    and sky.admit(light_at(400, 450, :dust(:third)))
  expect not sky.admit(light_at(355, 420, :dust(:second)))
  expect sky.lights.size == 2

  // The same place is harmless on another plate.
  expect sky.admit(light_at(355, 420, :dust(:first)))
}

test "a variable star can't complete a run either, though a steady star may sit there" {
  var sky = empty_sky()
  expect sky.admit(light_at(300, 400, :dust(:first)))
    and sky.admit(light_at(400, 450, :dust(:third)))
  expect not sky.admit(light_at(350, 425, :variable([30, 100, 30, 60])))
  expect sky.admit(light_at(350, 425, :star))
}

test "dust can't branch off from the wanderer's own track" {
  var sky = empty_sky()
  expect sky.admit(light_at(100, 200, :dust(:second)))
  expect not sky.admit(light_at(100, 300, :dust(:third)))
}
