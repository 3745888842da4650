// One field of sky. The brief's rules are claims on the type, so no Sky can break them.
import ./light { Light, Radius }
import ./plate { Plate, is_inside }
import ./point { Point }
import ./track { Track, is_run }

// The wanderer keeps this far from the edges, and leaves this much empty sky around its image.
pub const edge_margin = 40
pub const clearance = 6

pub data Wanderer { track: Track, radius: Radius }

pub fn Wanderer.place_on(self, plate: Plate) -> Point { @track.place_on(plate) }

// It has to move, and stay on the glass.
pub fn Wanderer.is_findable(self) -> Bool {
  @track.step != Point {} and Plate.all.all(plate => is_inside(@place_on(plate), edge_margin))
}

pub type Sky { pub readonly wanderer: Wanderer, pub readonly lights: List<Light> }
  claim @wanderer.is_findable()
  // Nothing ever hides the wanderer.
  claim every light in @lights { leaves_in_view(light, @wanderer) }
  // No two lights touch, so nothing on another plate can pass for the same speck of dust.
  claim every later in 0..@lights.size {
    every earlier in 0..later { are_apart(@lights[earlier], @lights[later]) }
  }
  // No choice of specks passes for a second wanderer.
  claim not has_false_run(@wanderer, @lights)

pub fn Sky.new(wanderer: Wanderer) -> Sky {
  require wanderer.is_findable()
  claim result.wanderer == wanderer and result.lights.is_empty()

  Sky { wanderer, lights: [] }
}

// Adds a light, unless that would break one of the rules above.
pub fn Sky.admit(edit self, light: Light) -> ignorable Bool {
  claim never panics
  spec wanderer = old @wanderer
  spec crowds_wanderer = any plate: Plate {
    light.place.is_within(light.radius + wanderer.radius + 6, wanderer.track.place_on(plate))
  }

  spec touches_another = any other in old @lights {
    light.place.is_within(light.radius + other.radius, other.place)
  }

  spec has_room = not crowds_wanderer and not touches_another
  claim result == (has_room and not has_false_run(@wanderer, old @lights + [light]))
  claim @lights == if result { old @lights + [light] } else { old @lights }
  claim @wanderer == old @wanderer

  if not leaves_in_view(light, @wanderer) { return false }
  if not @lights.all(other => are_apart(other, light)) { return false }

  // A steady star never winks, so it can't be part of a run, and the search can be skipped.
  if light.nature is not :star and has_false_run(@wanderer, @lights + [light]) { return false }
  @lights.push(light)
  true
}

fn leaves_in_view(light: Light, wanderer: Wanderer) -> Bool {
  Plate.all.all(plate => light.is_clear_of(wanderer.place_on(plate), wanderer.radius, clearance))
}

fn are_apart(a: Light, b: Light) -> Bool { a.is_clear_of(b.place, b.radius) }

// The places that wink on a plate: the variable stars, its own dust and the wanderer.
fn winking_places(wanderer: Wanderer, lights: [Light], plate: Plate) -> List<Point> {
  lights.filter(light => light.winks_on(plate)).map(light => light.place)
    + [wanderer.place_on(plate)]
}

// A false run may borrow one or two of the wanderer's own places.
fn has_false_run(wanderer: Wanderer, lights: [Light]) -> Bool {
  firsts = winking_places(wanderer, lights, :first)
  seconds = winking_places(wanderer, lights, :second)
  thirds = winking_places(wanderer, lights, :third)
  firsts.any(a => seconds.any(b => thirds.any(c => is_false_run(wanderer, a, b, c))))
}

fn is_false_run(wanderer: Wanderer, a: Point, b: Point, c: Point) -> Bool {
  is_run(a, b, c, wanderer.track.nights) and not wanderer.passes_through(a, b, c)
}

pub fn Wanderer.passes_through(self, a: Point, b: Point, c: Point) -> Bool {
  a == @place_on(:first) and b == @place_on(:second) and c == @place_on(:third)
}

// The lemmas below give the rules in the README's own figures, and without the helpers above, so
// that a slip in one of those can't change a rule along with the code.

// The whole of its image is on the glass, however large that is.
pub proof fn the_wanderer_moves_and_is_never_hidden(sky: Sky, plate: Plate, other: Plate) {
  spec place = sky.wanderer.track.place_on(plate)
  claim 30 <= place.x <= 770 and 30 <= place.y <= 570
  claim (place == sky.wanderer.track.place_on(other)) == (plate == other)
  claim every light in sky.lights {
    not light.place.is_within(light.radius + sky.wanderer.radius + 6, place)
  }
}

// Whether the wanderer, a variable star or this plate's dust is at this very place.
spec fn winks_at(track: Track, lights: [Light], place: Point, plate: Plate) -> Bool {
  place == track.place_on(plate) or any light in lights {
    light.place == place and (light.nature is :variable(_) or light.nature == :dust(plate))
  }
}

// A player who finds three winking specks in a steady line has found the wanderer.
pub proof fn only_the_wanderer_moves_steadily(sky: Sky, a: Point, b: Point, c: Point) {
  require sky.lights.size <= 1_000_000  // Far fewer fit on a plate.
  require winks_at(sky.wanderer.track, sky.lights, a, :first)
  require winks_at(sky.wanderer.track, sky.lights, b, :second)
  require winks_at(sky.wanderer.track, sky.lights, c, :third)

  spec track = sky.wanderer.track
  claim is_run(a, b, c, track.nights)
    == (a == track.place_on(:first)
      and b == track.place_on(:second)
      and c == track.place_on(:third))

  prove winking_places(sky.wanderer, sky.lights, :first).has(a)
  prove winking_places(sky.wanderer, sky.lights, :second).has(b)
  prove winking_places(sky.wanderer, sky.lights, :third).has(c)
  prove not is_false_run(sky.wanderer, a, b, c)
}

// The search turns a light away only for three winking specks that really could fool a player.
pub proof fn a_false_run_is_really_there(wanderer: Wanderer, lights: [Light]) {
  require lights.size <= 1_000_000 and has_false_run(wanderer, lights)

  spec track = wanderer.track
  claim any a: Point {
    winks_at(track, lights, a, :first) and any b: Point {
      winks_at(track, lights, b, :second) and any c: Point {
        winks_at(track, lights, c, :third)
          and is_run(a, b, c, track.nights)
          and (a, b, c) != (track.place_on(:first), track.place_on(:second), track.place_on(:third))
      }
    }
  }
}

// On every plate but its own, there's nothing at all where a speck of dust lies.
pub proof fn dust_is_on_one_plate(sky: Sky, index: Int, own: Plate, plate: Plate) {
  require 0 <= index < sky.lights.size and sky.lights[index].nature == :dust(own)

  spec dust = sky.lights[index]
  claim dust.shows_on(plate) == (plate == own)
  claim every other in sky.lights {
    if plate != own and other.shows_on(plate) { not other.place.is_within(dust.radius, dust.place) }
  }

  claim not dust.place.is_within(dust.radius, sky.wanderer.place_on(plate))
}
