// What the player has found so far, which stays as it is through a flip. The notes and the overlay
// are both laid out from it, so that the numerals on each keep off the other's ink.
import ../rules/hunt { Hunt }
import ../rules/pencil { Note }
import ../rules/plate { searched }
import ../rules/point { Point }
import ./ink { Ink, mark_radius }
import ./notes
import ./numerals { Disc, Numeral, Ring, specks_on }

const upward = Point { y: -1 }

// The ruler's ring goes outside a mark and a note, which may have the same center.
pub const ruler_radius = 22

// `notes` has just those that show.
pub data Findings { hunt: Hunt, notes: Map<Point, Note>, ruler_ring: Point? }

pub fn Findings.marks(self) -> List<Ring> {
  searched.filter_map(plate => some(Ring { plate, center: try @hunt.mark_on(plate) }))
}

fn Findings.ruler_outline(self) -> List<Disc> {
  center = @ruler_ring else return []
  [Disc { center, radius: F64(ruler_radius) }]
}

// The numerals keep off the specks of all three plates, so that they don't jump at a flip.
pub fn Findings.mark_numerals(self, pixel: F64) -> List<Numeral> {
  obstacles = specks_on(@hunt, searched, pixel) + notes.outlines(@notes) + @ruler_outline()
  numerals.place(@marks(), obstacles, upward, pixel)
}

pub fn Findings.paint_notes(self, ink: Ink) {
  if @notes.is_empty() { return }
  rings = @marks().map(ring => Disc { center: ring.center, radius: F64(mark_radius) })
  taken = rings + @ruler_outline() + @mark_numerals(ink.pixel).map(numeral => numeral.outline())
  notes.paint(ink, @hunt, @notes, taken)
}
