// Paints the player's notes, on a clear sheet over the photograph.
import browser
import ../rules/exposure
import ../rules/hint { Region }
import ../rules/hunt { Hunt }
import ../rules/plate { Plate, height, searched, width }
import ../rules/point { Point }
import ./ink { Ink, compass, diagonals, mark_radius }
import ./path

const upward = Point { y: -1 }

// `cursor` is where the pointer is, or where the keys have put it.
pub data Notes { hunt: Hunt, plate: Plate, cursor: Point?, shows_cursor: Bool }

pub fn Notes.paint(self, ink: Ink) {
  match @hunt.stage {
    :aligning => return
    :searching => @paint_search(ink)
    :predicting => path.paint_prediction(ink, @hunt, @plate, @cursor)
    :discovered | :lost => path.paint_outcome(ink, @hunt, @plate)
  }
}

fn Notes.paint_search(self, ink: Ink) {
  ink.choose(:red, :faint)
  for mistake in @hunt.mistakes {
    if mistake.plate == @plate { ink.rays(mistake.light.place, diagonals, 5, 10) }
  }

  for plate in searched {
    mark = @hunt.mark_on(plate) else continue
    ink.choose(:brass, if plate == @plate { :bold } else { :dashed })
    ink.ring(mark, mark_radius)
    ink.label(plate.numeral, mark, if mark.y < 40 { upward.times(-1) } else { upward }, mark_radius)
  }

  @uncover_specks(ink)
  if @hunt.hinted_region() is some(region) { paint_hint(ink, region) }
  if @cursor is some(cursor) { @paint_cursor(ink, cursor) }
}

// Any speck may be the wanderer, so the ink is rubbed off the bright part of them all alike.
fn Notes.uncover_specks(self, ink: Ink) {
  conditions = exposure.exposures(@hunt.field)[Int(@plate)]
  ink.pen.save()
  ink.pen.global_composite_operation = :destination_out
  ink.choose(:chalk, :bold)
  for image in exposure.images(@hunt.sky, @plate, conditions) {
    // The whole of a large star's core would take its own ring with it.
    ink.disc(image.place, 0.45 * F64(min(image.radius, mark_radius)) + 0.6 * ink.pixel)
  }

  ink.pen.restore()
}

// The ring shows which speck a click would mark.
fn Notes.paint_cursor(self, ink: Ink, cursor: Point) {
  ink.choose(:chalk, :faint)
  if @hunt.speck_near(@plate, cursor) is some(speck) { ink.ring(speck, mark_radius + 3) }
  ink.choose(:chalk, :bold)
  if @shows_cursor { ink.rays(cursor, compass, 5, 11) }
}

// Everything outside the hint is dimmed. This goes under the ink that's there already.
fn paint_hint(ink: Ink, region: Region) {
  (across, down) = (region.right - region.left, region.bottom - region.top)
  ink.pen.save()
  ink.pen.global_composite_operation = :destination_over
  ink.choose(:blue, :dashed)
  ink.pen.begin_path()
  ink.pen.rect(region.left, region.top, across, down)
  ink.pen.stroke()
  ink.pen.rect(0, 0, width, height)
  ink.pen.fill_style = "rgb(4 6 12 / 0.8)"
  ink.pen.fill(:evenodd)
  ink.pen.restore()
}
