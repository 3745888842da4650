// What the player can pencil on a speck, to remember what they made of it.
import ./plate { Plate }

// A suspect has the plate that it was noted on.
pub type Note = suspect(Plate) | ruled_out

pub fn Note.is_same_kind(self, other: Note) -> Bool {
  (self == :ruled_out) == (other == :ruled_out)
}
