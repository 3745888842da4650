// Paints what the eyepiece shows, before any of the player's own marks.
import browser
import ../rules/exposure
import ../rules/field { Field }
import ../rules/plate { Plate }
import ../rules/point { Point }
import ../rules/sky { Sky }
import ./emulsion
import ./pen { Pen }
import ./stars

const starlight = "240 238 232"

// These two add up to white, so the stars of a loose plate turn white as it comes into line.
const blue = "30 130 255"
const amber = "255 150 30"

pub data Photograph { field: Field, sky: Sky, plate: Plate, offset: Point, is_loose: Bool }

pub fn Photograph.paint(self, pen: Pen) {
  conditions = exposure.exposures(@field)[Int(@plate)]
  emulsion.paint_fog(pen, conditions)
  pen.save()
  pen.translate(@offset.x, @offset.y)
  emulsion.paint_clouds(pen, @field, conditions)
  pen.restore()
  emulsion.paint_vignette(pen)
  emulsion.paint_grain(pen, @plate)
  if @is_loose {
    @paint_stars(pen, :first, Point {}, blue)
    @paint_stars(pen, @plate, @offset, amber)
  } else {
    @paint_stars(pen, @plate, @offset, starlight)
  }
}

fn Photograph.paint_stars(self, pen: Pen, plate: Plate, offset: Point, ink: Str) {
  conditions = exposure.exposures(@field)[Int(plate)]
  pen.save()
  pen.translate(offset.x, offset.y)
  stars.paint_images(pen, exposure.images(@sky, plate, conditions), conditions, ink)
  pen.restore()
}
