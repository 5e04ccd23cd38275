// The part of the carpet that's still connected to the rider's seat, and the lift that it gives.
import ./carpet { Carpet }
import ./grid { Cell, cell_count, column_of, has_no_repeats, neighbors, row_of, touches }

part proofs/piece

// Each cell but the first touches an earlier one, so all of them are connected to the first.
pub spec fn grows_from_first(cells: [Cell]) -> Bool {
  every later in 1..cells.size {
    any earlier in 0..later { touches(cells[earlier], cells[later]) }
  }
}

// Lists the stitches that can be reached from the seat without crossing a hole.
pub fn seat_piece(carpet: Carpet) -> List<Cell> {
  claim terminates
  claim never panics
  claim result.size > 0 and result[0] == carpet.seat
  claim every cell in result { carpet.is_woven(cell) }
  claim result.size <= carpet.cells.count(dye => dye is not none)
  claim grows_from_first(result)

  // No stitch that's connected is left out, and none is listed twice.
  claim every cell in result {
    every next: Cell {
      if touches(cell, next) and carpet.is_woven(next) { result.has(next) }
    }
  }

  claim has_no_repeats(result)

  var found: List<Cell> = [carpet.seat]
  var is_found = List.filled(cell_count, false)
  is_found[carpet.seat] = true
  var done = 0
  while done < found.size {
    invariant found.size == is_found.count(mark => mark)
    invariant every cell: Cell {
      if is_found[cell] { carpet.is_woven(cell) }
    }

    decreases cell_count - done

    for next in neighbors(found[done]) {
      if carpet.is_woven(next) and not is_found[next] {
        is_found[next] = true
        found.push(next)
      }
    }

    done += 1
  }

  found
}

// What holds the rider up. Dividing a moment by the strength gives the center of lift.
pub data Lift { stitches: Int, strength: Int, column_moment: Int, row_moment: Int }

pub fn lift_of(carpet: Carpet) -> Lift {
  spec piece = seat_piece(carpet)
  claim result.stitches == piece.size
  claim result.strength == piece.sum(cell => carpet.pattern[cell].lift)
  claim result.column_moment == piece.sum(cell => carpet.pattern[cell].lift * column_of(cell))
  claim result.row_moment == piece.sum(cell => carpet.pattern[cell].lift * row_of(cell))

  // There's always a center of lift to steer by.
  claim result.strength > 0

  cells = seat_piece(carpet)
  Lift {
    stitches: cells.size,
    strength: cells.sum(cell => carpet.pattern[cell].lift),
    column_moment: cells.sum(cell => carpet.pattern[cell].lift * column_of(cell)),
    row_moment: cells.sum(cell => carpet.pattern[cell].lift * row_of(cell)),
  }
}

// However the carpet is cut in two, nothing on the far side of the cut is in the rider's piece.
pub proof fn nothing_lifts_across_a_cut(carpet: Carpet, far_side: Set<Cell>) {
  require not far_side.has(carpet.seat)
  require every near: Cell {
    every far: Cell {
      if touches(near, far) and not far_side.has(near) and far_side.has(far) {
        not carpet.is_woven(near) or not carpet.is_woven(far)
      }
    }
  }

  claim every cell in seat_piece(carpet) { not far_side.has(cell) }
}

// Whether `other` has the same design and all of the rider's piece, with nothing more joined to it,
// and its own rider is somewhere on that piece. Whatever is cut off may differ.
pub spec fn has_same_piece(carpet: Carpet, other: Carpet) -> Bool {
  piece = seat_piece(carpet)
  identical(other.pattern, carpet.pattern) and piece.has(other.seat) and every cell in piece {
    other.is_woven(cell) and every next: Cell {
      if touches(cell, next) and other.is_woven(next) { carpet.is_woven(next) }
    }
  }
}

// Lift and its center depend on nothing that's cut off, nor on where the rider is on his piece.
pub proof fn only_the_piece_lifts(carpet: Carpet, other: Carpet) {
  require has_same_piece(carpet, other)
  claim lift_of(other) == lift_of(carpet)

  (piece, same) = (seat_piece(carpet), seat_piece(other))

  // Each piece is within the other, since a piece that has one of the other's stitches has them
  // all.
  prove every at in 0..same.size { piece.has(same[at]) }
  prove every at in 0..piece.size { same.has(piece[at]) == same.has(piece[0]) } by {
    is_all_in_or_out(piece, same, at)
  }

  // Neither lists a stitch twice, so they differ only in order, which doesn't change a sum.
  prove every cell: Cell { piece.count_of(cell) == same.count_of(cell) }
  prove is_permutation(piece, same)
}
