// One player's progress through one field, from loose plates to a discovery.
import ./exposure
import ./field { Field }
import ./generator
import ./hint { Region, most_hints }
import ./light { Light, Nature }
import ./pencil { Note }
import ./plate { Plate, is_inside, overhang, searched }
import ./point { Point }
import ./sky { Sky }
import ./sweep { Panel }

// A plate that's nudged this close to its true place clicks into it.
pub const seating_distance = 4

// A mark jumps to the nearest speck, if there's one this close.
pub const marking_reach = 22

// The telescope sees this far from where it's aimed, and there's time for this many exposures.
pub const telescope_radius = 14
pub const most_exposures = 3

pub type Stage = aligning | searching | predicting | discovered | lost

// A mark that was reported, and turned out to be on something else.
pub data Mistake { plate: Plate, light: Light }

pub type Hunt {
  pub readonly field: Field,
  pub readonly sky: Sky,
  pub readonly stage: Stage = :aligning,
  offsets: [Point; 4],
  marks: [Point?; 4] = [none, none, none, none],
  verdicts: [Nature?; 4] = [none, none, none, none],
  // No two specks share a place, even on different plates, so a note is kept by its place.
  notes: Map<Point, Note> = Map(),
  pub readonly ticks: Set<Panel> = Set(),
  pub readonly mistakes: List<Mistake> = [],
  pub readonly false_alarms: Int = 0,
  pub readonly hints: Int = 0,
  pub readonly aim: Point? = none,
  pub readonly misses: List<Point> = [],
}
  // Nothing is marked until the plates are in line, so marks are places in the sky.
  claim @stage == :aligning or every offset in @offsets { offset == Point {} }
  claim every plate: Plate {
    if @marks[Int(plate)] is some(mark) { plate != :fourth and is_speck(mark, @sky, plate) }
  }

  // No speck is both marked and ruled out, and no note is where the wanderer will be.
  claim every plate: Plate {
    if @marks[Int(plate)] is some(mark) { @notes.get(mark) != some(:ruled_out) }
  }

  claim not @notes.has(@sky.wanderer.track.place_on(:fourth))

  // A discovery takes three right marks and a right prediction, before the third miss.
  claim if @stage is :predicting | :discovered { are_all_right(@marks, @sky) }
  claim if @stage == :discovered { is_right_prediction(@aim, @sky) }
  claim @misses.size < 3 or (@misses.size == 3 and @stage == :lost)
  claim 0 <= @hints <= 3 and @false_alarms >= 0
  // The claims below hold for each move, including any that's added later.
  claim every method { @field == old @field and identical(@sky, old @sky) }
  claim every method {
    if old @stage is :discovered | :lost { identical(self, old self) }
  }
  claim every method { Int(@stage) >= Int(old @stage) }
  // A plate that has clicked into place can't be knocked out again.
  claim every method {
    every i in 0..4 {
      if old @offsets[i] == Point {} { @offsets[i] == Point {} }
    }
  }
  // Nothing else changes what counts against the rating, or wins or loses the hunt.
  claim every method except [take_hint] { @hints == old @hints }
  claim every method except [report] { @false_alarms == old @false_alarms }
  claim every method except [expose] { @misses == old @misses }
  claim every method except [expose] { (@stage == :discovered) == (old @stage == :discovered) }
  claim every method except [expose, give_up] { (@stage == :lost) == (old @stage == :lost) }
  // Only a report gives a verdict, and only a mark takes one away.
  claim every method except [mark, report] { @verdicts == old @verdicts }
  claim every method except [mark, note, rub_out_notes, report] { @notes == old @notes }
  claim every method except [set_tick, clear_ticks] { @ticks == old @ticks }

// The claims judge by these, and the code by the functions below them, so that a slip in one
// can't change the other.
spec fn is_speck(place: Point, sky: Sky, plate: Plate) -> Bool {
  place == sky.wanderer.track.place_on(plate)
    or any light in sky.lights { light.place == place and can_be_seen(light, plate) }
}

spec fn can_be_seen(light: Light, plate: Plate) -> Bool {
  light.shows_on(plate) and is_inside(light.place)
}

spec fn is_right(marks: [Point?; 4], sky: Sky, plate: Plate) -> Bool {
  marks[Int(plate)] == some(sky.wanderer.track.place_on(plate))
}

spec fn are_all_right(marks: [Point?; 4], sky: Sky) -> Bool {
  is_right(marks, sky, :first) and is_right(marks, sky, :second) and is_right(marks, sky, :third)
}

spec fn is_right_prediction(aim: Point?, sky: Sky) -> Bool {
  aim is some(place) and place.is_within(14, sky.wanderer.track.place_on(:fourth))
}

fn are_in_line(offsets: [Point; 4]) -> Bool { offsets.all(offset => offset == Point {}) }

fn are_on_wanderer(marks: [Point?; 4], sky: Sky) -> Bool {
  [some(first), some(second), some(third), _] = marks else return false
  sky.wanderer.passes_through(first, second, third)
}

fn is_on_target(aim: Point?, sky: Sky) -> Bool {
  aim is some(place) and place.is_within(telescope_radius, sky.wanderer.place_on(:fourth))
}

pub fn Hunt.new(field: Field) -> Hunt {
  claim result.field == field and result.stage == :aligning
  claim result.hints == 0 and result.false_alarms == 0 and result.misses.is_empty()
  claim every mark in result.marks { mark is none }
  claim result.notes.is_empty() and result.ticks.is_empty()

  // The tests' fingerprints hold these two to what the first version gave.
  claim identical(result.sky, generator.generate(field))
  claim result.offsets == exposure.misalignments(field)

  Hunt { field, sky: generator.generate(field), offsets: exposure.misalignments(field) }
}

pub fn Hunt.offset_of(self, plate: Plate) -> Point { @offsets[Int(plate)] }
pub fn Hunt.is_seated(self, plate: Plate) -> Bool { @offset_of(plate) == Point {} }
pub fn Hunt.mark_on(self, plate: Plate) -> Point? { @marks[Int(plate)] }
pub fn Hunt.is_fully_marked(self) -> Bool { searched.all(plate => @mark_on(plate) is not none) }

// What the latest mark on a plate turned out to be on, if a false alarm rubbed it out.
pub fn Hunt.verdict_on(self, plate: Plate) -> Nature? { @verdicts[Int(plate)] }

// Nothing of the notes shows once the search is over.
pub fn Hunt.open_notes(self) -> Map<Point, Note> {
  claim if @stage == :searching { result == @notes } else { result.is_empty() }

  if @stage == :searching { @notes } else { Map() }
}

pub fn Hunt.note_count(self) -> Int { @notes.size }

pub fn Hunt.next_loose_plate(self) -> Plate? {
  searched.first_where(plate => not @is_seated(plate))
}

pub fn Hunt.is_over(self) -> Bool { @stage is :discovered | :lost }

// Where a nudge would leave a plate. It can't go so far that the sky runs out.
pub fn Hunt.offset_after(self, plate: Plate, step: Point) -> Point {
  if @is_seated(plate) { return Point {} }
  offset = @offset_of(plate)
  Point {
    x: (offset.x + step.x).clamp(-overhang, overhang),
    y: (offset.y + step.y).clamp(-overhang, overhang),
  }
}

pub fn Hunt.nudge(edit self, plate: Plate, step: Point) {
  spec from = old @offsets[Int(plate)]
  spec x = min(max(from.x + step.x, -60), 60)
  spec y = min(max(from.y + step.y, -60), 60)
  claim if from != Point {} {
    @offset_of(plate) == if x * x + y * y <= 4 * 4 { Point {} } else { Point { x, y } }
  }

  claim every other: Plate { other == plate or @offset_of(other) == old @offset_of(other) }
  claim @stage
    == if old @stage == :aligning and every other: Plate { @is_seated(other) } {
      :searching
    } else {
      old @stage
    }

  if @stage != :aligning { return }
  offset = @offset_after(plate, step)
  @offsets[Int(plate)] = if offset.is_within(seating_distance, Point {}) {
    Point {}
  } else {
    offset
  }

  if are_in_line(@offsets) { @stage = :searching }
}

// Marks the speck that's nearest to a place, or unmarks it if it's marked already.
pub fn Hunt.mark(edit self, plate: Plate, near: Point) {
  spec can_mark = old @stage == :searching and plate != :fourth
  spec wanderer = (old @sky).wanderer.track.place_on(plate)
  spec before = old @mark_on(plate)
  claim if can_mark and near.is_within(7, wanderer) {
    @mark_on(plate) == if before == some(wanderer) { none } else { some(wanderer) }
  }

  claim @mark_on(plate) == match (old self).speck_near(plate, near) {
    some(speck) if can_mark => if before == some(speck) { none } else { some(speck) }
    else => before
  }

  // A verdict on an earlier mark would be taken for one on this speck.
  claim every other: Plate {
    @verdict_on(other)
      == if @mark_on(other) == old @mark_on(other) { old @verdict_on(other) } else { none }
  }

  claim every other: Plate { other == plate or @mark_on(other) == old @mark_on(other) }
  claim identical(self, Hunt { ..old self, marks: @marks, verdicts: @verdicts, notes: @notes })

  // A speck that's marked is no longer ruled out, but a suspect stays a suspect.
  claim every place: Point {
    @notes.get(place) == match (old @notes).get(place) {
      some(:ruled_out) if @mark_on(plate) == some(place) => none
      else => (old @notes).get(place)
    }
  }

  if @stage != :searching or plate == :fourth { return }
  speck = @speck_near(plate, near) else return
  @marks[Int(plate)] = if @mark_on(plate) == some(speck) { none } else { some(speck) }
  @verdicts[Int(plate)] = none
  if @notes.get(speck) == some(:ruled_out) { _ = @notes.swap_remove(speck) }
}

// Puts a note on the speck that a mark would find, or takes off one of the same kind.
pub fn Hunt.note(edit self, plate: Plate, near: Point, note: Note) {
  spec can_note = old @stage == :searching and plate != :fourth
  spec found = if can_note { (old self).speck_near(plate, near) } else { none }
  claim every place: Point {
    @notes.get(place)
      == if found != some(place) {
        (old @notes).get(place)
      } else {
        match ((old @notes).get(place), note) {
          (some(:suspect(_)), :suspect(_)) | (some(:ruled_out), :ruled_out) => none
          else => some(note)
        }
      }
  }

  claim every other: Plate {
    @mark_on(other)
      == if note == :ruled_out and old @mark_on(other) == found {
        none
      } else {
        old @mark_on(other)
      }
  }

  claim identical(self, Hunt { ..old self, marks: @marks, notes: @notes })

  if @stage != :searching or plate == :fourth { return }
  speck = @speck_near(plate, near) else return
  if @notes.get(speck) is some(earlier) and earlier.is_same_kind(note) {
    _ = @notes.swap_remove(speck)
    return
  }

  @notes[speck] = note
  if note != :ruled_out { return }
  for other in searched {
    if @marks[Int(other)] == some(speck) { @marks[Int(other)] = none }
  }
}

pub fn Hunt.rub_out_notes(edit self) {
  claim if old @stage == :searching { @notes.is_empty() } else { identical(self, old self) }
  claim identical(self, Hunt { ..old self, notes: @notes })

  if @stage == :searching { @notes = Map() }
}

pub fn Hunt.set_tick(edit self, panel: Panel, is_ticked: Bool) {
  claim every other: Panel {
    @ticks.has(other)
      == if other == panel and @stage == :searching { is_ticked } else { (old @ticks).has(other) }
  }

  claim identical(self, Hunt { ..old self, ticks: @ticks })

  if @stage != :searching { return }
  if is_ticked { @ticks.add(panel) } else { _ = @ticks.swap_remove(panel) }
}

pub fn Hunt.clear_ticks(edit self) {
  claim if old @stage == :searching { @ticks.is_empty() } else { identical(self, old self) }
  claim identical(self, Hunt { ..old self, ticks: @ticks })

  if @stage == :searching { @ticks = Set() }
}

// This treats the wanderer like any other speck, so a mark gives nothing away.
pub fn Hunt.speck_near(self, plate: Plate, near: Point) -> Point? {
  // A click on the wanderer is never stolen by a neighbor.
  spec wanderer = @sky.wanderer.track.place_on(plate)
  claim if near.is_within(7, wanderer) { result == some(wanderer) }

  // Nor is a click on a neighbor drawn to the wanderer, or to anything on another plate.
  claim if result is some(speck) {
    is_speck(speck, @sky, plate)
      and speck.is_within(22, near)
      and is_nearest(speck, near, wanderer, @sky.lights, plate)
  } else {
    not wanderer.is_within(22, near) and every light in @sky.lights {
      if can_be_seen(light, plate) { not light.place.is_within(22, near) }
    }
  }

  var nearest = @sky.wanderer.place_on(plate)
  for at, light in @sky.lights {
    invariant if near.is_within(7, wanderer) { nearest == wanderer }
    invariant is_speck(nearest, @sky, plate)
    invariant is_nearest(nearest, near, wanderer, @sky.lights[..at], plate)

    prove not light.place.is_within(14, wanderer)
    proof point.no_shortcut(light.place, near, wanderer)
    is_nearer = light.place.squared_distance(near) < nearest.squared_distance(near)
    if is_nearer and light.shows_on(plate) and is_inside(light.place) { nearest = light.place }
  }

  if nearest.is_within(marking_reach, near) { nearest } else { none }
}

spec fn is_nearest(
  speck: Point,
  to: Point,
  wanderer: Point,
  lights: [Light],
  plate: Plate,
) -> Bool {
  speck.squared_distance(to) <= wanderer.squared_distance(to) and every light in lights {
    if can_be_seen(light, plate) {
      speck.squared_distance(to) <= light.place.squared_distance(to)
    }
  }
}

// Checks all three marks. A wrong one is rubbed out, and gets a verdict of what it was on.
pub fn Hunt.report(edit self) {
  claim if old @stage == :searching {
    (@stage == :predicting) == are_all_right(old @marks, old @sky)
  }

  spec is_complete = every plate: Plate { plate == :fourth or old @mark_on(plate) is not none }
  claim if old @stage != :searching or not is_complete {
    identical(self, old self)
  } else if are_all_right(old @marks, @sky) {
    identical(self, Hunt { ..old self, stage: :predicting })
  } else {
    @stage == :searching and @false_alarms == old @false_alarms + 1 and every plate: Plate {
      @mark_on(plate) == if is_right(old @marks, @sky, plate) { old @mark_on(plate) } else { none }
    }
  }

  // A mark that's rubbed out is said to have been on what's really there.
  claim every plate: Plate {
    if old @mark_on(plate) is some(mark) and @mark_on(plate) is none {
      any light in @sky.lights {
        light.place == mark and @verdict_on(plate) == some(light.nature)
      }
    } else {
      @verdict_on(plate) == old @verdict_on(plate)
    }
  }

  // Its speck's note goes with it, and the other notes stay.
  claim every place: Point {
    @notes.get(place)
      == if any plate: Plate {
        old @mark_on(plate) == some(place) and @mark_on(plate) is none
      } {
        none
      } else {
        (old @notes).get(place)
      }
  }

  if @stage != :searching or not @is_fully_marked() { return }
  if are_on_wanderer(@marks, @sky) {
    @stage = :predicting
    return
  }

  @false_alarms = @false_alarms.checked_add(1) else too_many_false_alarms()
  for at, plate in searched {
    invariant every other: Plate {
      @marks[Int(other)]
        == if Int(other) < at and not is_right(old @marks, @sky, other) {
          none
        } else {
          old @marks[Int(other)]
        }
    }

    light = @sky.lights.first_where(it => @mark_on(plate) == some(it.place)) else continue
    @mistakes.push(Mistake { plate, light })
    @marks[Int(plate)] = none
    @verdicts[Int(plate)] = light.nature
    _ = @notes.swap_remove(light.place)
  }
}

pub fn too_many_false_alarms() -> never { panic("there are more false alarms than an Int holds") }

pub fn Hunt.aim_at(edit self, place: Point) {
  spec is_allowed = old @stage == :predicting and is_inside(place)
  claim identical(self, Hunt { ..old self, aim: if is_allowed { place } else { old @aim } })

  if @stage == :predicting and is_inside(place) { @aim = place }
}

// Exposes the fourth plate, which shows whether the prediction was right.
pub fn Hunt.expose(edit self) {
  claim if old @stage == :predicting and old @aim is some(aim) {
    if is_right_prediction(aim, @sky) {
      @stage == :discovered and @misses == old @misses
    } else {
      // The aim is cleared, so that a second press can't waste another plate on it.
      @misses == old @misses + [aim]
        and @aim is none
        and @stage == if @misses.size == 3 { :lost } else { :predicting }
    }
  } else {
    identical(self, old self)
  }

  if @stage != :predicting { return }
  aim = @aim else return
  if is_on_target(@aim, @sky) {
    @stage = :discovered
    return
  }

  @misses.push(aim)
  @aim = none
  if @misses.size == most_exposures { @stage = :lost }
}

// A player who carries the marks on at the same pace arrives exactly where the wanderer will be.
pub proof fn the_marks_point_to_the_fourth_place(hunt: Hunt, first: Point, third: Point) {
  require hunt.stage == :predicting
  require hunt.mark_on(:first) == some(first) and hunt.mark_on(:third) == some(third)

  spec nights = hunt.sky.wanderer.track.nights
  spec fourth = hunt.sky.wanderer.place_on(:fourth)
  claim (fourth.x - first.x) * nights.third == (third.x - first.x) * nights.fourth
  claim (fourth.y - first.y) * nights.third == (third.y - first.y) * nights.fourth
}

pub fn Hunt.can_take_hint(self) -> Bool { @stage == :searching and @hints < most_hints }

pub fn Hunt.take_hint(edit self) {
  spec is_allowed = old @stage == :searching and old @hints < 3
  claim identical(self, Hunt { ..old self, hints: old @hints + (if is_allowed { 1 } else { 0 }) })

  if @can_take_hint() { @hints += 1 }
}

pub fn Hunt.hinted_region(self) -> Region? {
  claim never panics
  claim (result is none) == (@stage != :searching or @hints == 0)
  claim if result is some(box) {
    every plate: Plate {
      plate == :fourth or hint.surrounds(box, @sky.wanderer.track.place_on(plate))
    }
  }

  // A box as large as the plate would hold the wanderer too, and be no help.
  claim if result is some(box) {
    hint.is_snug(box, @sky.wanderer.track, [332, 162, 52][@hints - 1])
  }

  if @stage == :searching and @hints > 0 { hint.region(@sky.wanderer, @hints) } else { none }
}

// The plates are put in line, so that the player can see what they missed.
pub fn Hunt.give_up(edit self) {
  claim @stage == if old @stage == :discovered { :discovered } else { :lost }

  if @is_over() { return }
  @offsets = [Point {}; 4]
  @aim = none
  @stage = :lost
}

pub type Rating = Int where 1 <= it <= 3

// Hints, false alarms and empty exposures all count alike.
pub fn Hunt.rating(self) -> Rating {
  spec slips = @hints + @false_alarms + @misses.size
  claim (result == 3) == (slips == 0) and (result == 1) == (slips > 2)

  match @hints + @false_alarms + @misses.size {
    0 => 3
    1..=2 => 2
    else => 1
  }
}
