// Where a finger's drag sends the rider. It goes on across a gap, but stops at his piece's outer
// edge.
import ./balance { is_on, spot_of }
import ./carpet { Carpet }
import ./grid { Cell }
import ./piece { seat_piece }
import ./pointing { last_toward, seat_toward }
import ./vector { Vector }
import ./way { nearest_on_piece }

// `spot` is where the finger has got to. That's the rider's goal too, unless it's over a gap.
pub type Drag { spot: Vector, pub readonly goal: Vector }

pub fn Drag.new(from: Vector) -> Drag { Drag { spot: from, goal: from } }

// The slide is in stitches. It takes the finger across a gap, onto his piece, or off it.
pub fn Drag.after(self, slide: Vector, carpet: Carpet) -> Drag {
  (piece, finger) = (seat_piece(carpet), @spot + slide)
  if is_crossing(piece, finger, slide) {
    // The finger goes on ahead, and he waits where the mouse would put him.
    Drag { spot: finger, goal: seat_toward(carpet, finger) }
  } else if is_on(piece, finger) {
    @onto_piece(slide, carpet, piece)
  } else {
    @off_piece(slide, carpet, piece)
  }
}

// As much of the slide as he can take, from where he was last sent.
fn Drag.goal_after(self, slide: Vector, carpet: Carpet) -> Vector {
  seat_toward(carpet, @goal + slide)
}

// A finger that has come over a gap fetches him across. Otherwise it's on his side, and it joins
// him, so he answers at once even when it comes back in from a gap's open end.
fn Drag.onto_piece(self, slide: Vector, carpet: Carpet, piece: [Cell]) -> Drag {
  (finger, goal) = (@spot + slide, @goal_after(slide, carpet))
  is_gap_between = not is_on(piece, finger.toward(goal, 0.5))
  has_come_over = is_gap_between or is_crossing(piece, @spot, slide)
  Drag(if has_come_over { finger } else { goal })
}

// The outer edge of his piece stops the finger, so that nothing is stored up beyond it. One that
// strays along a gap keeps its place there, since it may yet come out on the far side.
fn Drag.off_piece(self, slide: Vector, carpet: Carpet, piece: [Cell]) -> Drag {
  finger = @spot + slide
  within = last_toward(carpet, finger, place => is_on(piece, place) or is_over_gap(piece, place))
  spot = within else nearest_on_piece(carpet, finger)
  if is_on(piece, spot) { Drag(spot) } else { Drag { spot, goal: @goal_after(slide, carpet) } }
}

// Runs go along rows and columns, so a gap can be crossed in one of those directions.
fn is_over_gap(piece: [Cell], spot: Vector) -> Bool {
  is_crossing(piece, spot, Vector { x: 1.0 }) or is_crossing(piece, spot, Vector { y: 1.0 })
}

// Whether the spot is off the piece, but has some of it straight ahead and straight behind.
fn is_crossing(piece: [Cell], spot: Vector, direction: Vector) -> Bool {
  not is_on(piece, spot)
    and piece.any(cell => lies_ahead(cell, spot, direction))
    and piece.any(cell => lies_ahead(cell, spot, -direction))
}

// Whether going straight on from the spot would meet this stitch.
fn lies_ahead(cell: Cell, spot: Vector, direction: Vector) -> Bool {
  offset = spot_of(cell) - spot
  across = Vector { x: -direction.y, y: direction.x }
  (offset.x.abs() <= 0.5 or offset.x * direction.x > 0.0)
    and (offset.y.abs() <= 0.5 or offset.y * direction.y > 0.0)
    and across.dot(offset).abs() <= (direction.x.abs() + direction.y.abs()) * 0.5
}
