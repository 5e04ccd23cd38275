// Which place on the rider's piece is meant by pointing at a spot, which may be far off the carpet.
import ./balance { center_of, is_on }
import ./carpet { Carpet }
import ./grid { rows }
import ./piece { lift_of, seat_piece }
import ./vector { Vector }
import ./way { nearest_on_piece }

// A pointer can be hundreds of stitches away, with only sky on most of the way to it. So the way is
// looked along for no more than the carpet's length, which keeps the steps short.
const longest_way = F64(rows)

// That makes a step at most 0.27 of a stitch, or a pixel or two. Only a sliver of a stitch can lie
// between two of them, and they're few enough to take at every frame while the mouse is held.
const steps = 100

// The spot itself if it's on the rider's piece. Otherwise it's the last of that piece on the way to
// it from the center of lift, so that pointing far off still leans the carpet in just that
// direction. With none of the piece on that way, it's the place on it that's nearest the spot.
pub fn seat_toward(carpet: Carpet, spot: Vector) -> Vector {
  claim if is_on(seat_piece(carpet), spot) { identical(result, spot) }
  claim if spot.is_number() { is_on(seat_piece(carpet), result) }

  piece = seat_piece(carpet)
  last_toward(carpet, spot, place => is_on(piece, place)) else nearest_on_piece(carpet, spot)
}

// The last place that's allowed on the way from the center of lift to the spot, if there is one.
pub fn last_toward(carpet: Carpet, spot: Vector, is_allowed: fn(Vector) -> Bool) -> Vector? {
  if is_allowed(spot) { return spot }
  center = center_of(lift_of(carpet))
  way = (spot - center).at_most(longest_way)
  for step in reverse 1..=steps {
    candidate = center + way * (F64(step) / F64(steps))
    if is_allowed(candidate) { return candidate }
  }

  none
}
