import test_tabs { BrowserTab, css }
import ../helpers { open_aligned }
import ../rules/exposure
import ../rules/generator
import ../rules/plate { Plate, is_inside, searched }
import ../rules/point { Point }
import ../rules/survey13 { test_field }

with test_tabs

fn images_on(plate: Plate) -> List<Image> {
  exposure.images(generator.generate(test_field), plate, exposure.exposures(test_field)[Int(plate)])
}

// Bare sky is never this bright, with all its fog, clouds and grain.
const faintest_image = 55

// The most by which grain and clouds make two nearby places differ.
const grain = 16

// The canvas has two pixels to a unit, and this reads the middle of one.
fn light_at(tab: BrowserTab, place: Point) -> Int {
  (x, y) = helpers.pixel_of(tab, place.times(4).plus(Point { x: 1, y: 1 }))
  tab.color_at(css("#photograph"), x / 4.0, y / 4.0).g
}

fn is_bare(place: Point, images: [Image]) -> Bool {
  not images.any(image => image.place.is_within(image.radius, place))
}

// Places just outside an image: along both spikes, and in the corners of the square that it's
// painted in. Those that another image reaches are left out.
fn places_around(image: Image, images: [Image]) -> List<Point> {
  side = image.radius + 1
  corner = image.radius * 5 / 7 + 1
  steps = [(side, 0), (-side, 0), (0, side), (0, -side), (corner, corner), (-corner, -corner)]
  steps.map(((x, y)) => image.place.plus(Point { x, y })).filter(place => is_bare(place, images))
}

test "the sky is bare just outside the wanderer and each star that has spikes" {
  set_time_limit(120s)
  tab = open_aligned()
  for plate in searched {
    tab.press("{Int(plate) + 1}")
    images = images_on(plate)
    spiked = images.filter(image => image.radius >= 14 and is_inside(image.place, 40))
    expect spiked.size >= 6
    for image in spiked + [images[images.size - 1]] {
      seen = places_around(image, images).map(place => light_at(tab, place)).sorted()
      expect seen[seen.size - 1] < faintest_image and seen[seen.size - 1] - seen[0] <= grain
    }
  }
}

// The grain stays where it is when a plate is moved, so this sees light that's fainter than grain.
test "moving a plate's images away takes no light from the places just outside them" {
  set_time_limit(120s)
  tab = helpers.open_field()
  images = images_on(:second)
  offset = helpers.answers().offset_of(:second)
  step = Point { x: 9, y: -9 }
  large = images.filter(image => image.radius >= 11 and is_inside(image.place, 60))
  around = large.flat_map(image => places_around(image, images))
  places = around.filter(place => is_bare(place.minus(step), images)).map(it => it.plus(offset))
  expect places.size >= 90

  before = places.map(place => light_at(tab, place))
  helpers.drag_by(tab, step)
  losses = List.filled_by(places.size, i => before[i] - light_at(tab, places[i]))

  // The clouds move too, which changes a place by up to 4 either way, and by nothing on average.
  expect losses.all(loss => loss.abs() <= 6) and 2 * losses.sum() < losses.size
}

test "each image on the shortest exposure is painted" {
  set_time_limit(120s)
  tab = open_aligned()
  expect exposure.exposures(test_field)[2].depth == 68
  tab.press("3")
  for image in images_on(:third).filter(it => is_inside(it.place, 1)) {
    expect light_at(tab, image.place) >= faintest_image
  }
}

test "dust of the wanderer's size looks just like it, from its middle to its edge" {
  set_time_limit(120s)
  tab = open_aligned()
  sky = generator.generate(test_field)
  var compared = 0
  for dust in sky.lights.filter(light => light.radius == sky.wanderer.radius) {
    :dust(plate) = dust.nature else continue
    if plate == :fourth { continue }
    tab.press("{Int(plate) + 1}")
    compared += 1
    for x in 0..dust.radius {
      wanderer = light_at(tab, sky.wanderer.place_on(plate).plus(Point { x }))
      expect (light_at(tab, dust.place.plus(Point { x })) - wanderer).abs() <= grain
    }
  }

  expect compared >= 3
}
