// How each night's plate differs from the others, and the images that it records.
import math { tau }
import random { Rng }
import ./field { Field, Level }
import ./light { Light, Percent, Radius }
import ./plate { Plate }
import ./point { Point }
import ./sky { Sky }

// `depth` is how much light was gathered, and `blur` is how unsteady the air was.
pub data Exposure { depth: Percent, blur: Percent }

// The three plates that are searched always differ, since each takes another of these.
table depths(level: Level) -> [Percent; 3] {
  :bright => [100, 90, 78]
  :survey => [100, 84, 68]
  :deep   => [100, 78, 58]
}

table blurs(level: Level) -> [Percent; 3] {
  :bright => [10, 30, 50]
  :survey => [10, 45, 75]
  :deep   => [10, 55, 100]
}

// There's one for each plate, in order.
pub fn exposures(field: Field) -> [Exposure; 4] {
  var rng = random.stream(field.seed(), 1)
  var depth = depths(field.level), blur = blurs(field.level)
  rng.shuffle(edit depth)
  rng.shuffle(edit blur)
  [
    Exposure { depth: depth[0], blur: blur[0] },
    Exposure { depth: depth[1], blur: blur[1] },
    Exposure { depth: depth[2], blur: blur[2] },
    Exposure { depth: 95, blur: 25 },
  ]
}

// How far each plate lies from the first when it's put in the comparator.
pub fn misalignments(field: Field) -> [Point; 4] {
  var rng = random.stream(field.seed(), 2)
  [Point {}, random_shift(edit rng), random_shift(edit rng), Point {}]
}

fn random_shift(edit rng: Rng) -> Point {
  heading = rng.float() * tau
  distance = 13.0 + 9.0 * rng.float()
  Point.nearest(distance * heading.cos(), distance * heading.sin())
}

// A spot to paint. Nothing of it may be painted further than `radius` from its place.
pub data Image { place: Point, radius: Radius, brightness: Percent }

// Only a variable star differs from the wanderer in brightness, by the share that its curve gives.
spec fn is_image_of(image: Image, light: Light, plate: Plate, exposure: Exposure) -> Bool {
  image.place == light.place and image.radius == light.radius and match light.nature {
    :star => image.brightness == exposure.depth
    :dust(own) => own == plate and image.brightness == exposure.depth
    :variable(curve) => 0 <= 100 * image.brightness - exposure.depth * curve[Int(plate)] < 100
  }
}

// The wanderer's image is last, and is made as a star's is.
pub fn images(sky: Sky, plate: Plate, exposure: Exposure) -> List<Image> {
  claim never panics
  spec place = sky.wanderer.track.place_on(plate)
  claim result.size == sky.lights.count(light => light.shows_on(plate)) + 1
  claim result[result.size - 1]
    == Image { place, radius: sky.wanderer.radius, brightness: exposure.depth }

  // The others are the plate's own lights, and all of them.
  claim every image in result[..result.size - 1] {
    any light in sky.lights {
      light.shows_on(plate) and is_image_of(image, light, plate, exposure)
    }
  }

  claim every light in sky.lights {
    if light.shows_on(plate) {
      any image in result { is_image_of(image, light, plate, exposure) }
    }
  }

  // Nothing hides the wanderer.
  claim every image in result[..result.size - 1] {
    not image.place.is_within(image.radius + sky.wanderer.radius + 6, place)
  }

  // Nothing is painted where another plate has a speck of dust.
  claim every dust in sky.lights {
    if dust.nature is :dust(own) and own != plate {
      every image in result {
        not image.place.is_within(image.radius + dust.radius, dust.place)
      }
    }
  }

  wanderer = Image {
    place: sky.wanderer.place_on(plate),
    radius: sky.wanderer.radius,
    brightness: exposure.depth,
  }

  shown = sky.lights.filter(light => light.shows_on(plate))
  shown.map(light => image_of(light, plate, exposure)) + [wanderer]
}

fn image_of(light: Light, plate: Plate, exposure: Exposure) -> Image {
  brightness = match light.nature {
    :variable(curve) => (exposure.depth * curve[Int(plate)]).ceil_div(100)
    :star | :dust(_) => exposure.depth
  }

  Image { place: light.place, radius: light.radius, brightness }
}
