// Where the carpet meets a spire.
import ./balance { spot_of, stitch_size }
import ./carpet { Carpet }
import ./course { Spire }
import ./grid { Cell }
import ./piece { seat_piece }
import ./run { Edge }
import ./vector { Vector }

// No corner of the carpet is this many yards from its middle.
const carpet_radius = 4.2

// `offset` goes from the stitch to the middle of the spire.
pub data Contact { cell: Cell, offset: Vector }

// Finds the stitch that's deepest in the spire, for a carpet whose middle is at `position`. A piece
// that's been cut off hangs too low to touch anything.
pub fn Contact.between(carpet: Carpet, position: Vector, spire: Spire) -> Contact? {
  if position.distance_to(spire.place) > carpet_radius + spire.radius { return none }
  contacts = seat_piece(carpet).map(cell => {
    Contact { cell, offset: spire.place - (position + spot_of(cell) * stitch_size) }
  })

  nearest = try contacts.min_by(contact => contact.offset.length())
  if nearest.offset.length() < spire.radius { nearest } else { none }
}

// The edge that faces the spire.
pub fn Contact.edge(self) -> Edge {
  if @offset.x.abs() > @offset.y.abs() {
    if @offset.x < 0.0 { :left } else { :right }
  } else {
    if @offset.y < 0.0 { :nose } else { :tail }
  }
}
