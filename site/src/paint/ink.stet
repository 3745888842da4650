// The strokes of the notes and the overlay. They keep their weight at any size or zoom.
import browser
import math { tau }
import ../rules/point { Point }
import ./numerals { Disc, Numeral }
import ./pen { Pen }

pub const mark_radius = 12
pub const compass = [Point { x: 1 }, Point { x: -1 }, Point { y: 1 }, Point { y: -1 }]

pub const diagonals = [
  Point { x: 1, y: 1 },
  Point { x: 1, y: -1 },
  Point { x: -1, y: 1 },
  Point { x: -1, y: -1 },
]

pub table Color | css: Str {
  brass         | "#f0c26c"
  chalk         | "#cfd8ea"
  blue          | "#6cb8ff"
  red           | "#ff8a78"
  green         | "#86dcae"
  violet        | "#e39bff"
}

pub type Weight = bold | faint | dashed

// `pixel` is the size of one of the screen's pixels, in plate units.
pub data Ink { pen: Pen, pixel: F64 }

pub fn Ink.choose(self, color: Color, weight: Weight) {
  @pen.stroke_style = color.css
  @pen.fill_style = color.css
  @pen.global_alpha = if weight == :bold { 1.0 } else { 0.65 }
  @pen.line_width = @pixel * (if weight == :bold { 2.0 } else { 1.2 })
  dashes: List<F64> = if weight == :dashed { [4.0 * @pixel, 4.0 * @pixel] } else { [] }
  @pen.set_line_dash(dashes)
}

pub fn Ink.ring(self, center: Point, radius: Int) {
  @pen.begin_path()
  @pen.arc(center.x, center.y, radius, 0, tau)
  @pen.stroke()
}

fn Ink.fill(self, disc: Disc) {
  @pen.begin_path()
  @pen.arc(disc.center.x, disc.center.y, disc.radius, 0, tau)
  @pen.fill()
}

pub fn Ink.line(self, from: Point, to: Point) {
  @pen.begin_path()
  @pen.move_to(from.x, from.y)
  @pen.line_to(to.x, to.y)
  @pen.stroke()
}

// The corners are measured from `center`.
pub fn Ink.polygon(self, center: Point, corners: [Point]) {
  @pen.begin_path()
  for corner in corners { @pen.line_to(center.x + corner.x, center.y + corner.y) }
  @pen.close_path()
  @pen.stroke()
}

// Short strokes that point at a place from each of `directions`, and leave the place bare.
pub fn Ink.rays(self, center: Point, directions: [Point], inner: Int, outer: Int) {
  for ray in directions {
    @line(center.plus(ray.times(inner)), center.plus(ray.times(outer)))
  }
}

pub fn Ink.write(self, text: Str, room: Numeral) {
  @pen.font = "600 {14.0 * @pixel}px Palatino, Georgia, serif"
  @pen.text_align = :center

  // Its capitals are 10 pixels tall.
  @pen.fill_text(text, F64(room.center.x), F64(room.center.y) + 5.0 * @pixel, 2.0 * room.across)
}

pub fn Ink.rub_off(self, discs: [Disc]) {
  @pen.save()
  @pen.global_composite_operation = :destination_out
  @choose(:chalk, :bold)
  for disc in discs { @fill(disc) }
  @pen.restore()
}
