// Makes up a field's sky. It only proposes lights, and the Sky throws out those that break a rule.
import math { tau }
import random { Rng }
import ./field { Field, Level }
import ./light { Light, Nature, Percent, Radius }
import ./plate { Nights, Plate, height, is_inside, overhang, width }
import ./point { Point }
import ./sky { Sky, Wanderer, edge_margin }
import ./track { Track }

// How many places a light is offered before it's dropped.
const tries_per_light = 40

// The wanderer, the dust and the variable stars all have these sizes, so size gives nothing away.
table lookalike_radii(level: Level) -> (Radius, Radius) {
  :bright => (9, 12)
  :survey => (7, 10)
  :deep   => (6, 8)
}

spec fn is_lookalike_size(radius: Int, level: Level) -> Bool {
  lookalike_radii(level).0 <= radius <= lookalike_radii(level).1
}

// On one of the plates that are searched it's as bright as the wanderer, and on another it's faint.
spec fn flares_and_fades(curve: [Percent; 4]) -> Bool {
  curve[..3].has(100) and any percent in curve[..3] { percent <= 25 }
}

spec fn imitates_wanderer(radius: Radius, nature: Nature, level: Level) -> Bool {
  is_lookalike_size(radius, level) and if nature is :variable(curve) { flares_and_fades(curve) }
}

// All the dust and the variable stars imitate the wanderer, and are wholly on the glass as it is.
spec fn has_good_impostors(sky: Sky, level: Level) -> Bool {
  is_lookalike_size(sky.wanderer.radius, level) and every light in sky.lights {
    light.nature is :star
      or (imitates_wanderer(light.radius, light.nature, level)
        and is_inside(light.place, light.radius))
  }
}

pub fn generate(field: Field) -> Sky {
  claim has_good_impostors(result, field.level)
  claim every light in result.lights {
    light.nature is :star or (light.radius - result.wanderer.radius).abs() <= 3
  }

  var rng = random.new(field.seed())
  level = field.level
  var sky = Sky(random_wanderer(edit rng, level))

  for _ in 0..level.variables {
    // Each light that's added keeps the claim above.
    invariant has_good_impostors(sky, level)

    scatter(edit sky, edit rng, lookalike_radius(edit rng, level), :variable(light_curve(edit rng)))
  }

  // The plates take turns, or the last would get only the places that the others had left safe.
  for _ in 0..level.dust {
    invariant has_good_impostors(sky, level)

    for plate in Plate.all {
      scatter(edit sky, edit rng, lookalike_radius(edit rng, level), :dust(plate))
    }
  }

  for rank in 0..level.stars {
    scatter(edit sky, edit rng, star_radius(edit rng, rank), :star)
  }

  sky
}

fn scatter(edit sky: Sky, edit rng: Rng, radius: Radius, nature: Nature) {
  claim sky.wanderer == old sky.wanderer
  claim every light in sky.lights {
    (old sky.lights).has(light)
      or (light.radius == radius
        and light.nature == nature
        and (nature is :star or is_inside(light.place, 20)))
  }

  // Only steady stars go past the edge, since an impostor is wasted there.
  inset = if nature is :star { -overhang } else { edge_margin / 2 }
  for _ in 0..tries_per_light {
    place = Point { x: rng.between(inset, width - inset), y: rng.between(inset, height - inset) }
    if sky.admit(Light { place, radius, nature }) { return }
  }
}

fn random_wanderer(edit rng: Rng, level: Level) -> Wanderer {
  nights = random_nights(edit rng, level)
  heading = rng.float() * tau
  speed = F64(level.speed) * (1.0 + 0.4 * rng.float())
  step = Point.nearest(speed * heading.cos(), speed * heading.sin())
  travel = step.times(nights.fourth)
  start = Point {
    x: random_start(edit rng, travel.x, width),
    y: random_start(edit rng, travel.y, height),
  }

  Wanderer { track: Track { start, step, nights }, radius: lookalike_radius(edit rng, level) }
}

// A start along one axis, from which the whole journey stays inside the margins.
fn random_start(edit rng: Rng, travel: Int, extent: Int) -> Int {
  rng.between(edge_margin - min(travel, 0), extent - edge_margin - max(travel, 0))
}

fn random_nights(edit rng: Rng, level: Level) -> Nights {
  second = rng.between(1, level.longest_gap)
  third = second + rng.between(1, level.longest_gap)
  Nights { second, third, fourth: third + rng.between(1, level.longest_gap + 1) }
}

fn lookalike_radius(edit rng: Rng, level: Level) -> Radius {
  (smallest, largest) = lookalike_radii(level)
  rng.between(smallest, largest)
}

// The brightest stars come first, while there's still room for them.
fn star_radius(edit rng: Rng, rank: Int) -> Radius {
  match rank {
    0..=3 => rng.between(23, 30)
    4..=15 => rng.between(14, 20)
    else => if rng.chance(0.18) { rng.between(8, 12) } else { rng.between(4, 7) }
  }
}

// A variable star flares on one of the three plates that are searched, and fades on another.
fn light_curve(edit rng: Rng) -> [Percent; 4] {
  claim flares_and_fades(result)

  var searched: [Percent; 3] = [100, rng.between(15, 25), rng.between(25, 90)]
  rng.shuffle(edit searched)
  [searched[0], searched[1], searched[2], rng.between(15, 100)]
}
