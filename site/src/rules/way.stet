// How the rider gets to a spot without leaving his own piece of the carpet.
import ./balance { cell_under, is_on, is_within_stitch, spot_of }
import ./carpet { Carpet }
import ./grid { Cell, cell_at, column_of, neighbors, row_of, touches }
import ./piece { seat_piece }
import ./vector { Vector }

// He keeps this far from the very edge of a stitch, so that rounding can't put him beyond it.
const margin = 1e-6

// `end` is the place on his piece that's nearest the spot. `next` is the farthest place on the way
// there that he can walk straight to.
pub data Way { next: Vector, end: Vector }

pub fn Way.toward(carpet: Carpet, rider: Vector, spot: Vector) -> Way {
  goal = nearest_stitch(carpet, spot)
  end = nearest_in(goal, spot)
  for cell in route_from(carpet, goal) {
    next = if cell == goal { end } else { spot_of(cell) }
    if is_clear(carpet, rider, cell, next) { return Way { next, end } }
  }

  panic("a route ends at the seat, which he's on")
}

pub fn nearest_on_piece(carpet: Carpet, spot: Vector) -> Vector {
  claim if spot.is_number() { is_on(seat_piece(carpet), result) }

  nearest_in(nearest_stitch(carpet, spot), spot)
}

// A tie goes by the cell and not by where he is, so that he doesn't change his mind as he walks.
fn nearest_stitch(carpet: Carpet, spot: Vector) -> Cell {
  seat_piece(carpet).min_by(cell => {
    (nearest_in(cell, spot).distance_to(spot).ordered_bits(), cell)
  }) else panic("a piece has the seat in it")
}

fn nearest_in(cell: Cell, spot: Vector) -> Vector {
  claim if spot.is_number() { cell_under(result) == some(cell) }

  (offset, half) = (spot - spot_of(cell), 0.5 - margin)
  within = Vector { x: offset.x.clamp(-half, half), y: offset.y.clamp(-half, half) }
  proof if spot.is_number() { is_within_stitch(cell, within) }
  spot_of(cell) + within
}

// The stitches that lead from `goal` back to the seat. The piece is listed outward from the seat,
// so going to the earliest neighbor each time takes the fewest steps.
fn route_from(carpet: Carpet, goal: Cell) -> List<Cell> {
  require seat_piece(carpet).has(goal)
  claim terminates
  claim never panics
  claim result.first() == some(goal) and result.last() == some(carpet.seat)
  claim every cell in result { carpet.is_woven(cell) }
  claim every step in 1..result.size { touches(result[step - 1], result[step]) }

  piece = seat_piece(carpet)
  var route: List<Cell> = [goal]
  var at = piece.find(goal) else panic("the goal is on the piece")
  while at > 0 {
    invariant route.last() == some(piece[at])
    decreases at

    beside = neighbors(piece[at])
    at = piece[..at].find_where(cell => beside.has(cell)) else panic("the piece is connected")
    route.push(piece[at])
  }

  route
}

// Whether the straight line from the rider to `spot`, which is in `cell`, misses every hole.
// Touching a hole's corner counts as meeting it.
fn is_clear(carpet: Carpet, rider: Vector, cell: Cell, spot: Vector) -> Bool {
  line = spot - rider
  across = Vector { x: -line.y, y: line.x }
  to_corner = (line.x.abs() + line.y.abs()) * (0.5 + margin)
  (column, row) = (column_of(carpet.seat), row_of(carpet.seat))
  for y in min(row, row_of(cell))..=max(row, row_of(cell)) {
    for x in min(column, column_of(cell))..=max(column, column_of(cell)) {
      passed = cell_at(x, y) else panic("it's between two cells")
      if carpet.is_woven(passed) { continue }
      if across.dot(spot_of(passed) - rider).abs() <= to_corner { return false }
    }
  }

  true
}
