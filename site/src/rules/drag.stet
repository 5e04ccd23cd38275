// Where a finger's drag sends the rider. It goes on across a gap, but stops at his piece's outer
// edge.
import ./balance { is_on, spot_of }
import ./flight { Flight }
import ./grid { Cell }
import ./piece { seat_piece }
import ./pointing { last_toward, seat_toward }
import ./vector { Vector }
import ./way { nearest_on_piece }

// `spot` is where the finger has got to. That's the rider's goal too, unless it's over a gap.
pub type Drag { spot: Vector, pub readonly goal: Vector }

pub fn Drag.new(from: Vector) -> Drag { Drag { spot: from, goal: from } }

// The slide is in stitches.
pub fn Drag.after(self, slide: Vector, flight: Flight) -> Drag {
  (piece, wanted) = (seat_piece(flight.trail.carpet), @spot + slide)
  if is_crossing(piece, wanted, slide) {
    return Drag { spot: wanted, goal: seat_toward(flight.trail.carpet, wanted) }
  }

  // Along a gap or past the outer edge, he takes what he can of the slide from where he was sent.
  goal = seat_toward(flight.trail.carpet, @goal + slide)

  // So a finger that comes back in from a gap's open end, on his side, finds him ahead of it.
  is_on_his_side = is_on(piece, wanted) and is_on(piece, wanted.toward(goal, 0.5))
  if is_on_his_side and not is_crossing(piece, @spot, slide) { return Drag(goal) }

  // A finger that strays in a gap is still partway across it, and may come out on the far side.
  spot = last_toward(
    flight.trail.carpet,
    wanted,
    place => is_on(piece, place) or is_over_gap(piece, place),
  ) else nearest_on_piece(flight.trail.carpet, wanted)
  if is_on(piece, spot) { Drag(spot) } else { Drag { spot, goal } }
}

// Runs go along rows and columns, so a gap can be crossed in one of those directions.
fn is_over_gap(piece: [Cell], spot: Vector) -> Bool {
  is_crossing(piece, spot, Vector { x: 1.0 }) or is_crossing(piece, spot, Vector { y: 1.0 })
}

// Whether the spot is off the piece, but has some of it straight ahead and straight behind.
fn is_crossing(piece: [Cell], spot: Vector, direction: Vector) -> Bool {
  not is_on(piece, spot)
    and piece.any(cell => lies_ahead(cell, spot, direction))
    and piece.any(cell => lies_ahead(cell, spot, -direction))
}

// Whether going straight on from the spot would meet this stitch.
fn lies_ahead(cell: Cell, spot: Vector, direction: Vector) -> Bool {
  offset = spot_of(cell) - spot
  across = Vector { x: -direction.y, y: direction.x }
  (offset.x.abs() <= 0.5 or offset.x * direction.x > 0.0)
    and (offset.y.abs() <= 0.5 or offset.y * direction.y > 0.0)
    and across.dot(offset).abs() <= (direction.x.abs() + direction.y.abs()) * 0.5
}
