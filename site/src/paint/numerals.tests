import ../rules/field { Field, Level }
import ../rules/plate { is_inside, searched }

// How far a place is from the nearest part of a numeral.
fn distance_to(numeral: Numeral, spot: Point) -> F64 {
  (x, y) = (F64(spot.x - numeral.center.x), F64(spot.y - numeral.center.y))
  (x - x.clamp(-numeral.across, numeral.across)).hypot(y - y.clamp(-numeral.down, numeral.down))
}

// The wanderer's path as it's marked and as it's shown at the end. Then, in the middle and in two
// corners, one speck that's marked three times, and three specks in a huddle.
fn ways_to_ring(hunt: Hunt) -> List<List<Ring>> {
  path = Plate.all.map(plate => Ring { plate, center: hunt.sky.wanderer.place_on(plate) })
  var ways: List<List<Ring>> = [path[..3], path]
  lights = hunt.sky.lights.map(light => light.place).filter(it => is_inside(it))
  for spot in [Point { x: 400, y: 300 }, Point {}, Point { x: 800, y: 600 }] {
    huddle = lights.sorted_by(it => it.squared_distance(spot))
    ways.push(searched.map(plate => Ring { plate, center: huddle[0] }))
    ways.push(searched.map(plate => Ring { plate, center: huddle[Int(plate)] }))
  }

  ways
}

fn expect_apart(numerals: [Numeral], rings: [Ring], pixel: F64) {
  expect numerals.size == rings.size
  for i, numeral in numerals {
    (x, y) = (F64(numeral.center.x), F64(numeral.center.y))
    expect min(x, 800.0 - x) >= numeral.across and min(y, 600.0 - y) >= numeral.down
    expect rings.all(ring => distance_to(numeral, ring.center) > 12.0 + pixel)
    furthest = if is_inside(rings[i].center, 40) { 24.0 } else { 48.0 }
    expect distance_to(numeral, rings[i].center) < 12.0 + furthest * pixel
    for other in numerals[..i] {
      expect (x - F64(other.center.x)).abs() > numeral.across + other.across
        or (y - F64(other.center.y)).abs() > numeral.down + other.down
    }
  }
}

test "a numeral is on the plate, by its ring, clear of the rest, and seldom on a speck" {
  set_time_limit(120s)

  // These are a desktop that's zoomed in, a desktop, and a phone, where there may be no room.
  (pixel, percent_on_specks) = each((0.25, 0), (1.0, 0), (2.2, 5))
  var count = 0, on_specks = 0
  for level in Level.all {
    for number in 4811..=4830 {
      hunt = Hunt(Field { level, number })
      specks = specks_on(hunt, searched, pixel)
      for rings in ways_to_ring(hunt) {
        numerals = place(rings, specks, Point { y: -1 }, pixel)
        expect_apart(numerals, rings, pixel)

        // Three numerals in a corner may have no room at any size.
        if not is_inside(rings[0].center, 40) { continue }
        count += numerals.size
        on_specks += numerals.count(
          it => specks.any(speck => distance_to(it, speck.center) < speck.radius)
        )
      }
    }
  }

  expect on_specks * 100 <= percent_on_specks * count
}
