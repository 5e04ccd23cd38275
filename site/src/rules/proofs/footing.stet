// Why a footing that's kept up a stitch at a time is the piece that a search would find.
part of footing

// Whether no stitch that's on `side` touches one that isn't.
spec fn Footing.keeps_to(self, side: [Cell]) -> Bool {
  every a: Cell {
    every b: Cell {
      if @has(a) and @has(b) and touches(a, b) { side.has(a) == side.has(b) }
    }
  }
}

spec fn Footing.is_split_by(self, side: [Cell]) -> Bool {
  @keeps_to(side)
    and (any cell: Cell { @has(cell) and side.has(cell) })
    and (any cell: Cell { @has(cell) and not side.has(cell) })
}

pub spec fn Footing.is_one_piece(self) -> Bool {
  every side: [Cell] { not @is_split_by(side) }
}

pub proof fn piece_is_one(footing: Footing, carpet: Carpet) {
  require footing.is_of(carpet)
  claim footing.is_one_piece()

  prove every side: [Cell] { not footing.is_split_by(side) } by {
    piece_is_not_split(footing, carpet, side)
  }
}

proof fn piece_is_not_split(footing: Footing, carpet: Carpet, side: [Cell]) {
  require footing.is_of(carpet)
  claim not footing.is_split_by(side)

  piece = seat_piece(carpet)
  if footing.keeps_to(side) {
    prove every at in 0..piece.size { side.has(piece[at]) == side.has(piece[0]) } by {
      is_all_in_or_out(piece, side, at)
    }
  }
}

// Whether the stitch that's this far from the hole is on `side`.
spec fn is_on_side(side: [Cell], hole: Cell, across: Int, down: Int) -> Bool {
  cell_at(column_of(hole) + across, row_of(hole) + down) is some(cell) and side.has(cell)
}

proof fn corner_joins(footing: Footing, side: [Cell], hole: Cell, across: Int, down: Int) {
  require footing.keeps_to(side) and across.abs() + down.abs() == 1
  claim if footing.has_near(hole, across, down) and not footing.chain_ends(hole, across, down) {
    is_on_side(side, hole, across, down) == is_on_side(side, hole, -down, across)
  }
}

proof fn one_side_round_a_hole(footing: Footing, side: [Cell], hole: Cell, a: Cell, b: Cell) {
  require footing.keeps_to(side) and footing.is_joined_round(hole)
  claim if footing.has(a) and footing.has(b) and touches(hole, a) and touches(hole, b) {
    side.has(a) == side.has(b)
  }

  corner_joins(footing, side, hole, 0, -1)
  corner_joins(footing, side, hole, 1, 0)
  corner_joins(footing, side, hole, 0, 1)
  corner_joins(footing, side, hole, -1, 0)  // That's each of the four corners.
}

// A split now would have been one before, with the lost stitch on the side of those round it.
proof fn no_split_round_a_hole(before: Footing, after: Footing, hole: Cell, side: [Cell]) {
  require every cell: Cell { after.has(cell) == (before.has(cell) and cell != hole) }
  claim if before.is_one_piece() and after.is_joined_round(hole) { not after.is_split_by(side) }

  if before.is_one_piece() and after.is_joined_round(hole) and after.keeps_to(side) {
    prove every a: Cell {
      every b: Cell {
        if after.has(a) and after.has(b) and touches(hole, a) and touches(hole, b) {
          side.has(a) == side.has(b)
        }
      }
    } by {
      one_side_round_a_hole(after, side, hole, a, b)
    }

    is_beside = any cell: Cell { after.has(cell) and touches(hole, cell) and side.has(cell) }
    cells = List.filled_by(cell_count, cell => Cell(cell))
    prove every cell: Cell { cells[cell] == cell }
    wider = cells.filter(cell => if cell == hole { is_beside } else { side.has(cell) })
    prove every cell: Cell {
      wider.has(cell) == if cell == hole { is_beside } else { side.has(cell) }
    }

    // It was in one piece, so all of it was on one side of this.
    prove before.keeps_to(wider)
  }
}

// Whether it has the seat and all the cloth that it touches, and has no holes but those just taken.
pub spec fn Footing.is_behind(self, carpet: Carpet, taken: [Loose]) -> Bool {
  @has(carpet.seat) and every cell: Cell {
    if @has(cell) {
      @lifts[cell] == carpet.pattern[cell].lift
        and carpet.is_woven(cell) != taken.any(stitch => stitch.cell == cell)
        and every next: Cell {
          if touches(cell, next) and carpet.is_woven(next) { @has(next) }
        }
    }
  }
}

// Cloth that's in one piece, and has the seat and all that touches it, is the rider's piece.
proof fn is_the_piece(footing: Footing, carpet: Carpet) {
  require footing.is_one_piece() and footing.has(carpet.seat)
  require every cell: Cell {
    if footing.has(cell) {
      carpet.is_woven(cell) and footing.lifts[cell] == carpet.pattern[cell].lift
    }
  }

  require every cell: Cell {
    every next: Cell {
      if footing.has(cell) and touches(cell, next) and carpet.is_woven(next) { footing.has(next) }
    }
  }

  claim footing.is_of(carpet)

  piece = seat_piece(carpet)
  own = piece.filter(cell => footing.has(cell))
  prove every at in 0..piece.size { own.has(piece[at]) == own.has(piece[0]) } by {
    is_all_in_or_out(piece, own, at)
  }

  prove footing.keeps_to(piece)
}

pub proof fn lifts_as_the_piece(footing: Footing, carpet: Carpet) {
  require footing.is_of(carpet)
  claim footing.stitches == lift_of(carpet).stitches
  claim footing.strength == lift_of(carpet).strength

  adds_up(footing.lifts, seat_piece(carpet), carpet)
}

proof fn adds_up(lifts: [Int], cells: [Cell], carpet: Carpet) {
  require lifts.size == cell_count and has_no_repeats(cells)
  require every cell: Cell {
    lifts[cell] == if cells.has(cell) { carpet.pattern[cell].lift } else { 0 }
  }

  claim lifts.count(lift => lift > 0) == cells.size
  claim lifts.sum() == cells.sum(cell => carpet.pattern[cell].lift)
  decreases cells.size

  if cells.last() is some(last) {
    adds_up(lifts.with_item_at(last, 0), cells[..cells.size - 1], carpet)
  }
}
