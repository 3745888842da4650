// Paints the player's notes, on a clear sheet over the photograph.
import browser
import ../rules/hint { Region }
import ../rules/hunt { Hunt }
import ../rules/plate { Plate, searched }
import ../rules/point { Point }
import ./ink { Ink, compass, diagonals, mark_radius }
import ./path
import ./pen

const upward = Point { y: -1 }

// `cursor` is where the pointer is, or where the keys have put it.
pub data Notes { hunt: Hunt, plate: Plate, cursor: Point?, shows_cursor: Bool }

pub fn Notes.paint(self, ink: Ink) {
  match @hunt.stage {
    :aligning => return
    :searching => @paint_search(ink)
    :predicting => path.paint_prediction(ink, @hunt, @plate, @cursor)
    :discovered | :lost => path.paint_outcome(ink, @hunt, @plate)
  }
}

fn Notes.paint_search(self, ink: Ink) {
  if @hunt.hinted_region() is some(region) { paint_hint(ink, region) }

  ink.choose(:red, :faint)
  for mistake in @hunt.mistakes {
    if mistake.plate == @plate { ink.rays(mistake.light.place, diagonals, 5, 10) }
  }

  for plate in searched {
    mark = @hunt.mark_on(plate) else continue
    ink.choose(:brass, if plate == @plate { :bold } else { :dashed })
    ink.ring(mark, mark_radius)
    ink.label(plate.numeral, mark, if mark.y < 40 { upward.times(-1) } else { upward }, mark_radius)
  }

  if @cursor is some(cursor) { @paint_cursor(ink, cursor) }
}

// The ring shows which speck a click would mark.
fn Notes.paint_cursor(self, ink: Ink, cursor: Point) {
  ink.choose(:chalk, :faint)
  if @hunt.speck_near(@plate, cursor) is some(speck) { ink.ring(speck, mark_radius + 3) }
  ink.choose(:chalk, :bold)
  if @shows_cursor { ink.rays(cursor, compass, 5, 11) }
}

// Everything outside the hint is dimmed.
fn paint_hint(ink: Ink, region: Region) {
  (across, down) = (region.right - region.left, region.bottom - region.top)
  ink.choose(:blue, :dashed)
  ink.pen.fill_style = "rgb(4 6 12 / 0.8)"
  pen.cover_plate(ink.pen)
  ink.pen.clear_rect(region.left, region.top, across, down)
  ink.pen.stroke_rect(region.left, region.top, across, down)
}
