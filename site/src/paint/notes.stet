// Paints the notes, which are the suspects and the ruled-out places. They have a sheet of their
// own, which is the same over each plate, so that nothing on it winks.
import ../rules/hunt { Hunt }
import ../rules/pencil { Note }
import ../rules/plate { searched }
import ../rules/point { Point }
import ./ink { Ink }
import ./numerals { Disc, Ring, specks_on }

// How far a note reaches from its speck. A mark's ring fits inside a diamond.
const reach = 18

const diamond = [Point { x: reach }, Point { y: reach }, Point { x: -reach }, Point { y: -reach }]

const square = [
  Point { x: 11, y: 11 },
  Point { x: -11, y: 11 },
  Point { x: -11, y: -11 },
  Point { x: 11, y: -11 },
]

// What a numeral should keep off, as it keeps off the specks.
pub fn outlines(notes: Map<Point, Note>) -> List<Disc> {
  notes.map((center, _) => Disc { center, radius: F64(reach) })
}

// `taken` is where there's other ink, such as a mark's.
pub fn paint(ink: Ink, hunt: Hunt, notes: Map<Point, Note>, taken: [Disc]) {
  specks = specks_on(hunt, searched, ink.pixel)
  var obstacles = specks + outlines(notes) + taken
  for center, note in notes {
    match note {
      :ruled_out => {
        ink.choose(:chalk, :faint)
        ink.polygon(center, square)
      }
      :suspect(plate) => {
        numeral = numerals.place_beside(Ring { plate, center }, reach, obstacles, ink.pixel)
        obstacles.push(numeral.outline())
        ink.choose(:violet, :bold)
        ink.polygon(center, diamond)
        ink.write(plate.numeral, numeral)
      }
    }
  }

  ink.rub_off(specks)
}
