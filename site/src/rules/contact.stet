// Where the carpet meets a spire.
import ./balance { spot_of, stitch_size }
import ./carpet { Carpet }
import ./course { Spire }
import ./grid { Cell }
import ./piece { seat_piece }
import ./run { Edge }
import ./vector { Vector }

// No corner of the carpet is this many yards from its middle.
const carpet_radius = 4.2

// `cell` is the stitch that's nearest the middle of the spire, which is `distance` yards from it.
// `inward` points from the carpet into the spire.
pub data Contact { cell: Cell, distance: F64, inward: Vector }

// This is for a carpet whose middle is at `position`. A piece that's been cut off hangs too low to
// touch anything.
pub fn Contact.between(carpet: Carpet, position: Vector, spire: Spire) -> Contact? {
  claim if result is some(contact) { seat_piece(carpet).has(contact.cell) }

  if position.distance_to(spire.place) > carpet_radius + spire.radius { return none }
  center = (spire.place - position) / stitch_size
  touching = seat_piece(carpet).filter(cell => {
    spot_of(cell).distance_to(center) * stitch_size < spire.radius
  })

  nearest = try touching.min_by(cell => spot_of(cell).distance_to(center))

  // Going by all of these stitches keeps a spire from lodging in the notch that its own run makes.
  var inward = Vector {}
  for cell in touching { inward += center - spot_of(cell) }
  Contact {
    cell: nearest,
    distance: spot_of(nearest).distance_to(center) * stitch_size,
    inward: inward.unit(),
  }
}

// The edge that faces the spire.
pub fn Contact.edge(self) -> Edge {
  if @inward.x.abs() > @inward.y.abs() {
    if @inward.x < 0.0 { :left } else { :right }
  } else {
    if @inward.y < 0.0 { :nose } else { :tail }
  }
}
