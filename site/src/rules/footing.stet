// The rider's piece, kept up a stitch at a time. A forecast looks at hundreds of yards, and it
// would be too slow to search for the piece after each one.
import ./carpet { Carpet, Loose }
import ./grid { Cell, cell_at, cell_count, column_of, has_no_repeats, row_of, touches }
import ./piece { is_all_in_or_out, lift_of, seat_piece }

part proofs/footing

pub type Footing {
  // What each cell lifts, which is 0 unless it's in the piece.
  lifts: List<Int>,
  pub readonly stitches: Int,
  pub readonly strength: Int,
}
  claim @lifts.size == cell_count and every lift in @lifts { lift >= 0 }
  claim @stitches == @lifts.count(lift => lift > 0) and @strength == @lifts.sum()

pub fn Footing.has(self, cell: Cell) -> Bool { @lifts[cell] > 0 }

// Whether it's just what a search for the rider's piece would find.
pub spec fn Footing.is_of(self, carpet: Carpet) -> Bool {
  every cell: Cell {
    @lifts[cell] == if seat_piece(carpet).has(cell) { carpet.pattern[cell].lift } else { 0 }
  }
}

pub fn Footing.of(carpet: Carpet) -> Footing {
  claim result.is_of(carpet)

  var lifts = List.filled(cell_count, 0)
  for cell in seat_piece(carpet) { lifts[cell] = carpet.pattern[cell].lift }
  Footing { lifts, stitches: lifts.count(lift => lift > 0), strength: lifts.sum() }
}

// Brings it up to date with a carpet from which these stitches have just been taken.
pub fn Footing.catch_up(edit self, carpet: Carpet, taken: [Loose]) {
  proved require @is_one_piece() and @is_behind(carpet, taken)
  claim @is_of(carpet)

  for at, stitch in taken {
    // No stitch that's gone so far has split it.
    invariant @is_one_piece()
    invariant every cell: Cell {
      @lifts[cell] == if taken[..at].any(it => it.cell == cell) { 0 } else { old @lifts[cell] }
    }

    if not @lose(stitch.cell) {
      self = Footing.of(carpet)
      return
    }
  }

  proof is_the_piece(self, carpet)
}

// Takes out a stitch that has unraveled. Returns false if that may have split the piece, which then
// has to be found afresh.
fn Footing.lose(edit self, cell: Cell) -> Bool {
  claim every other: Cell {
    @lifts[other] == if other == cell { 0 } else { old @lifts[other] }
  }

  claim if result and (old self).is_one_piece() { @is_one_piece() }

  if not @has(cell) { return true }
  spec before = self
  @stitches -= 1
  @strength -= @lifts[cell]
  @lifts[cell] = 0
  prove every side: [Cell] {
    if before.is_one_piece() and @is_joined_round(cell) { not @is_split_by(side) }
  } by {
    no_split_round_a_hole(before, self, cell, side)
  }

  @is_joined_round(cell)
}

// Whether the stitches beside a hole still hold on to each other, by way of those at its corners.
// Going round the hole, each chain of them has one end.
fn Footing.is_joined_round(self, hole: Cell) -> Bool {
  Int(@chain_ends(hole, 0, -1))
      + Int(@chain_ends(hole, 1, 0))
      + Int(@chain_ends(hole, 0, 1))
      + Int(@chain_ends(hole, -1, 0))
    <= 1
}

// Whether there's a stitch on this side of the hole, which isn't joined to one on the next side.
fn Footing.chain_ends(self, hole: Cell, across: Int, down: Int) -> Bool {
  @has_near(hole, across, down)
    and not (@has_near(hole, across - down, down + across) and @has_near(hole, -down, across))
}

fn Footing.has_near(self, from: Cell, across: Int, down: Int) -> Bool {
  cell_at(column_of(from) + across, row_of(from) + down) is some(cell) and @has(cell)
}
