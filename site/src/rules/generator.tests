import ./helpers { Fingerprint }
import ./sweep

fn places_on(sky: Sky, plate: Plate) -> List<Point> {
  var places: List<Point> = [sky.wanderer.place_on(plate)]
  for light in sky.lights {
    if light.nature is :variable(_) or light.nature == :dust(plate) { places.push(light.place) }
  }

  places
}

// This finds runs as a player would, with a ruler, and shares no arithmetic with the sky.
fn count_runs(sky: Sky) -> Int {
  nights = sky.wanderer.track.nights
  share = F64(nights.second) / F64(nights.third)
  seconds = places_on(sky, :second)
  places_on(sky, :first).sum(a => places_on(sky, :third).sum(c => {
    (x, y) = (F64(a.x) + share * F64(c.x - a.x), F64(a.y) + share * F64(c.y - a.y))
    if a == c {
      0
    } else {
      seconds.count(b => (F64(b.x) - x).hypot(F64(b.y) - y) < 11.99)
    }
  }))
}

test "a generated sky has exactly one run, and nearly all the lights that its level asks for" {
  set_time_limit(120s)
  level = each(Level.bright, Level.survey, Level.deep)
  for number in 1..=12 {
    sky = generate(Field { level, number })
    expect count_runs(sky) == 1
    expect sky.lights.count(light => light.nature is :star) == level.stars
    expect sky.lights.count(light => light.nature is :variable(_)) == level.variables
    for plate in Plate.all {
      expect level.dust - 1 <= sky.lights.count(light => light.nature == :dust(plate)) <= level.dust
    }
  }
}

test "every field's wanderer stays on the glass, and moves far enough to be seen to" {
  set_time_limit(120s)
  level = each(Level.bright, Level.survey, Level.deep)
  for number in 1..=field.most_fields {
    var rng = random.new(Field { level, number }.seed())
    wanderer = random_wanderer(edit rng, level)
    expect wanderer.is_findable() and wanderer.track.step.length() > 19.0
  }
}

test "in every field, some panel holds the wanderer's first three places, 12 units inside it" {
  set_time_limit(120s)
  level = each(Level.bright, Level.survey, Level.deep)
  panels = List.filled_by(12, i => sweep.region_of(i + 1))
  for number in 1..=field.most_fields {
    var rng = random.new(Field { level, number }.seed())
    wanderer = random_wanderer(edit rng, level)
    travel = wanderer.place_on(:third).minus(wanderer.place_on(:first))
    expect max(travel.x.abs(), travel.y.abs()) <= 176
    expect panels.any(box => plate.searched.all(shown => {
      Point { x, y } = wanderer.place_on(shown)
      min(min(x - box.left, box.right - x), min(y - box.top, box.bottom - y)) >= 12
    }))
  }
}

// The claims only say that they share a range, which dust that was always the largest would meet.
test "the wanderer, the dust and the variable stars each take every size about equally often" {
  set_time_limit(120s)
  level = each(Level.bright, Level.survey, Level.deep)
  var wanderers = List<Int>(), dust = List<Int>(), variables = List<Int>(), stars = Set<Int>()
  for number in 1..=60 {
    sky = generate(Field { level, number })
    wanderers.push(sky.wanderer.radius)
    for light in sky.lights {
      match light.nature {
        :dust(_) => dust.push(light.radius)
        :variable(_) => variables.push(light.radius)
        :star => stars.add(light.radius)
      }
    }
  }

  sizes = Set.of(wanderers + dust + variables)
  for size in sizes {
    expect stars.has(size)
    for radii in [wanderers, dust, variables] {
      share = F64(radii.count(radius => radius == size) * sizes.size) / F64(radii.size)
      expect 0.5 < share < 1.5
    }
  }
}

test "a field is the same each time, and differs from the next" {
  sky = generate(Field { level: :survey, number: 7 })
  expect generate(Field { level: :survey, number: 7 }) == sky
  expect generate(Field { level: :survey, number: 8 }).wanderer != sky.wanderer
}

// A link, a saved hunt and a catalog entry name a field only by its level and number. So if one of
// the fingerprints below changes, people's fields have changed under them. Don't record the new
// one: leave these levels as they are, and give the new skies a level of their own.

fn describe_wanderer(wanderer: Wanderer) -> Text {
  Track { start, step, nights } = wanderer.track
  "from {start.x},{start.y} by {step.x},{step.y} radius {wanderer.radius} "
    + "nights {nights.second},{nights.third},{nights.fourth}"
}

fn describe_light(light: Light) -> Text {
  nature = match light.nature {
    :star => "star"
    :variable(curve) => "variable {curve[0]},{curve[1]},{curve[2]},{curve[3]}"
    :dust(plate) => "dust {plate.numeral}"
  }

  "{nature} at {light.place.x},{light.place.y} radius {light.radius}"
}

fn fingerprint_of_skies(level: Level) -> Text {
  var fingerprint = Fingerprint()
  for number in [1, 2, 3, 4, 5, 6, 7, 13, 90, 4821, 65_536, 99_999] {
    sky = generate(Field { level, number })
    fingerprint.add(describe_wanderer(sky.wanderer))
    for light in sky.lights { fingerprint.add(describe_light(light)) }
  }

  fingerprint.text()
}

fn fingerprint_of_wanderers(level: Level) -> Text {
  var fingerprint = Fingerprint()
  for number in 1..=99_999 {
    var rng = random.new(Field { level, number }.seed())
    fingerprint.add(describe_wanderer(random_wanderer(edit rng, level)))
  }

  fingerprint.text()
}

test "a field has the same sky as it had in the first version" {
  set_time_limit(120s)
  expect Level.all[..3].map(fingerprint_of_skies)
    == ["16d473bf35b7d88f", "b614599de3ba641e", "77918d9404a6e476"]
}

test "every field has the same wanderer as it had in the first version" {
  set_time_limit(120s)
  expect Level.all[..3].map(fingerprint_of_wanderers)
    == ["835701b15c826b5e", "dc3a8b1218191211", "8f702fca2bc8ceb6"]
}
