import ./generator
import ./helpers { Fingerprint }

test "dust is on one plate, a star is on all four, and only a variable star changes" {
  sky = generator.generate(Field { level: each(:bright, :deep), number: 3 })
  same = Exposure { depth: 80, blur: 50 }
  plates = Plate.all.map(plate => images(sky, plate, same))
  for light in sky.lights {
    seen = plates.filter_map(plate => plate.first_where(image => image.place == light.place))
    expect seen.size == if light.nature is :dust(_) { 1 } else { 4 }
    expect seen.any(image => image.brightness != 80) == (light.nature is :variable(_))
  }
}

test "no two of the searched plates have the same exposure or blur" (field: Field) {
  [a, b, c, _] = exposures(field)
  expect Set.of([a.depth, b.depth, c.depth]).size == 3
  expect Set.of([a.blur, b.blur, c.blur]).size == 3
}

test "the second and third plates start well out of line" (field: Field) {
  [first, second, third, fourth] = misalignments(field)
  expect first == Point {} and fourth == Point {}
  expect 12.0 < second.length() < 23.0 and 12.0 < third.length() < 23.0
}

fn fingerprint_of_plates(level: Level) -> Text {
  var fingerprint = Fingerprint()
  for number in 1..=99_999 {
    field = Field { level, number }
    fingerprint.add(exposures(field).map(night => "{night.depth},{night.blur}").join(" "))
    fingerprint.add(misalignments(field).map(shift => "{shift.x},{shift.y}").join(" "))
  }

  fingerprint.text()
}

// A saved hunt's nudges line the plates up only if they start where they did. See generator.tests.
test "every field's plates are exposed and misaligned as they were in the first version" {
  set_time_limit(120s)
  expect Level.all[..3].map(fingerprint_of_plates)
    == ["58d273aa85bd1962", "a77d42c7f4b0c95a", "3ef8681195659ef1"]
}
