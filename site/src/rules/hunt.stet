// One player's progress through one field, from loose plates to a discovery.
import ./exposure
import ./field { Field }
import ./generator
import ./light { Light }
import ./plate { Plate, is_inside, overhang, searched }
import ./point { Point }
import ./sky { Sky }

// A plate that's nudged this close to its true place clicks into it.
pub const seating_distance = 4

// A mark jumps to the nearest speck, if there's one this close.
pub const marking_reach = 22

pub type Stage = aligning | searching | predicting | discovered | lost

// A mark that was reported, and turned out to be on something else.
pub data Mistake { plate: Plate, light: Light }

pub type Hunt {
  pub readonly field: Field,
  pub readonly sky: Sky,
  pub readonly stage: Stage = :aligning,
  offsets: [Point; 4],
  marks: [Point?; 4] = [none, none, none, none],
  pub readonly mistakes: List<Mistake> = [],
  pub readonly false_alarms: Int = 0,
}
  // Nothing is marked until the plates are in line, so marks are places in the sky.
  claim @stage == :aligning or @is_aligned()
  claim if @stage is :predicting | :discovered { @has_marked_wanderer() }

pub fn Hunt.new(field: Field) -> Hunt {
  Hunt { field, sky: generator.generate(field), offsets: exposure.misalignments(field) }
}

pub fn Hunt.offset_of(self, plate: Plate) -> Point { @offsets[Int(plate)] }
pub fn Hunt.is_seated(self, plate: Plate) -> Bool { @offset_of(plate) == Point {} }
pub fn Hunt.is_aligned(self) -> Bool { searched.all(plate => @is_seated(plate)) }
pub fn Hunt.mark_on(self, plate: Plate) -> Point? { @marks[Int(plate)] }
pub fn Hunt.is_fully_marked(self) -> Bool { searched.all(plate => @mark_on(plate) is not none) }

pub fn Hunt.has_marked_wanderer(self) -> Bool {
  searched.all(plate => @mark_on(plate) == some(@sky.wanderer.place_on(plate)))
}

// Where a nudge would leave a plate. It can't go so far that the sky runs out.
pub fn Hunt.offset_after(self, plate: Plate, step: Point) -> Point {
  if @is_seated(plate) { return Point {} }
  offset = @offset_of(plate)
  Point {
    x: (offset.x + step.x).clamp(-overhang, overhang),
    y: (offset.y + step.y).clamp(-overhang, overhang),
  }
}

pub fn Hunt.nudge(edit self, plate: Plate, step: Point) {
  // A plate that has clicked into place can't be knocked out again.
  claim every other: Plate {
    if (old self).is_seated(other) { @is_seated(other) }
  }

  if @stage != :aligning { return }
  offset = @offset_after(plate, step)
  @offsets[Int(plate)] = if offset.is_within(seating_distance, Point {}) {
    Point {}
  } else {
    offset
  }

  if @is_aligned() { @stage = :searching }
}

// Marks the speck that's nearest to a place, or unmarks it if it's marked already.
pub fn Hunt.mark(edit self, plate: Plate, near: Point) {
  if @stage != :searching or plate == :fourth { return }
  speck = @speck_near(plate, near) else return
  @marks[Int(plate)] = if @mark_on(plate) == some(speck) { none } else { some(speck) }
}

// This treats the wanderer like any other speck, so a mark gives nothing away.
pub fn Hunt.speck_near(self, plate: Plate, near: Point) -> Point? {
  var nearest = @sky.wanderer.place_on(plate)
  for light in @sky.lights {
    is_nearer = light.place.squared_distance(near) < nearest.squared_distance(near)
    if is_nearer and light.shows_on(plate) and is_inside(light.place) { nearest = light.place }
  }

  if nearest.is_within(marking_reach, near) { nearest } else { none }
}

// Checks all three marks. A wrong one is rubbed out, and what it was on is noted.
pub fn Hunt.report(edit self) {
  claim if old @stage == :searching { (@stage == :predicting) == (old self).has_marked_wanderer() }

  if @stage != :searching or not @is_fully_marked() { return }
  if @has_marked_wanderer() {
    @stage = :predicting
    return
  }

  @false_alarms += 1
  for plate in searched {
    light = @sky.lights.first_where(it => @mark_on(plate) == some(it.place)) else continue
    @mistakes.push(Mistake { plate, light })
    @marks[Int(plate)] = none
  }
}
