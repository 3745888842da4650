// Everything on a plate that isn't the wanderer.
import ./plate { Plate, is_inside, overhang }
import ./point { Point }

// The furthest that a thing's image reaches, in the longest exposure and the worst blur.
pub type Radius = Int where 4 <= it <= 30

pub type Percent = Int where 1 <= it <= 100

// A variable star has a brightness for each plate. A speck of dust lies on one piece of glass.
pub type Nature = star | variable([Percent; 4]) | dust(Plate)

pub data Light { place: Point, radius: Radius, nature: Nature } where is_inside(place, -overhang)

pub fn Light.shows_on(self, plate: Plate) -> Bool {
  claim result == (@nature is not :dust(_) or @nature == :dust(plate))

  match @nature {
    :star | :variable(_) => true
    :dust(own) => own == plate
  }
}

// Whether it catches the eye when this plate is flipped to, as the wanderer does.
pub fn Light.winks_on(self, plate: Plate) -> Bool { @nature is not :star and @shows_on(plate) }

// Whether there's at least `gap` of empty sky between this and another image.
pub fn Light.is_clear_of(self, place: Point, radius: Radius, gap: Int = 0) -> Bool {
  not @place.is_within(@radius + radius + gap, place)
}
