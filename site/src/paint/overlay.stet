// Paints the top sheet, which lies over the photograph and the notes. During the search it has the
// marks, the crosses of false alarms, the ruler's ring, the cursor and the hint. Then it has the
// path.
import browser
import ../rules/hint { Region }
import ../rules/plate { Plate, height, width }
import ../rules/point { Point }
import ./findings { Findings, ruler_radius }
import ./ink { Ink, compass, diagonals, mark_radius }
import ./numerals { specks_on }
import ./path

// `cursor` is where the pointer is, or where the keys have put it.
pub data Overlay { findings: Findings, plate: Plate, cursor: Point?, shows_cursor: Bool }

pub fn Overlay.paint(self, ink: Ink) {
  hunt = @findings.hunt
  match hunt.stage {
    :aligning => return
    :searching => @paint_search(ink)
    :predicting => path.paint_prediction(ink, hunt, @plate, @cursor)
    :discovered | :lost => path.paint_outcome(ink, hunt, @plate)
  }
}

fn Overlay.paint_search(self, ink: Ink) {
  hunt = @findings.hunt
  ink.choose(:red, :faint)
  for mistake in hunt.mistakes {
    if mistake.plate == @plate { ink.rays(mistake.light.place, diagonals, 5, 10) }
  }

  places = @findings.mark_numerals(ink.pixel)
  for i, ring in @findings.marks() {
    ink.choose(:brass, if ring.plate == @plate { :bold } else { :dashed })
    ink.ring(ring.center, mark_radius)
    ink.write(ring.plate.numeral, places[i])
  }

  if @findings.ruler_ring is some(center) {
    ink.choose(:green, :bold)
    ink.ring(center, ruler_radius)
    ink.rays(center, diagonals, 12, 15)
  }

  if @cursor is some(cursor) { @paint_cursor(ink, cursor) }

  // Any speck may be the wanderer, so the ink is rubbed off them all alike.
  ink.rub_off(specks_on(hunt, [@plate], ink.pixel))
  if hunt.hinted_region() is some(region) { paint_hint(ink, region) }
}

// The ring shows which speck a click would choose.
fn Overlay.paint_cursor(self, ink: Ink, cursor: Point) {
  ink.choose(:chalk, :faint)
  if @findings.hunt.speck_near(@plate, cursor) is some(speck) { ink.ring(speck, mark_radius + 3) }
  ink.choose(:chalk, :bold)
  if @shows_cursor { ink.rays(cursor, compass, 5, 11) }
}

// Everything outside the hint is dimmed. This goes under the ink that's there already.
fn paint_hint(ink: Ink, region: Region) {
  (across, down) = (region.right - region.left, region.bottom - region.top)
  ink.pen.save()
  ink.pen.global_composite_operation = :destination_over
  ink.choose(:blue, :dashed)
  ink.pen.begin_path()
  ink.pen.rect(region.left, region.top, across, down)
  ink.pen.stroke()
  ink.pen.rect(0, 0, width, height)
  ink.pen.fill_style = "rgb(4 6 12 / 0.8)"
  ink.pen.fill(:evenodd)
  ink.pen.restore()
}
