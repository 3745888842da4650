import ./generator

test "dust is on one plate, a star is on all four, and only a variable star changes" {
  sky = generator.generate(Field { level: each(:bright, :deep), number: 3 })
  same = Exposure { depth: 80, blur: 50 }
  plates = Plate.all.map(plate => images(sky, plate, same))
  for light in sky.lights {
    seen = plates.filter_map(plate => plate.first_where(image => image.place == light.place))
    expect seen.size == if light.nature is :dust(_) { 1 } else { 4 }
    expect seen.any(image => image.brightness != 80) == (light.nature is :variable(_))
  }
}

test "no two of the searched plates have the same exposure or blur" (field: Field) {
  [a, b, c, _] = exposures(field)
  expect Set.of([a.depth, b.depth, c.depth]).size == 3
  expect Set.of([a.blur, b.blur, c.blur]).size == 3
}

test "the second and third plates start well out of line" (field: Field) {
  [first, second, third, fourth] = misalignments(field)
  expect first == Point {} and fourth == Point {}
  expect 12.0 < second.length() < 23.0 and 12.0 < third.length() < 23.0
}
