// The rider's piece, kept up a stitch at a time. A forecast looks at hundreds of yards, and it
// would be too slow to search for the piece after each one.
import ./carpet { Carpet }
import ./grid { Cell, all_cells, cell_at, cell_count, column_of, row_of }
import ./piece { seat_piece }

pub type Footing { is_his: List<Bool>, pub readonly stitches: Int, pub readonly strength: Int }

pub fn Footing.of(carpet: Carpet) -> Footing {
  piece = seat_piece(carpet)
  var is_his = List.filled(cell_count, false)
  for cell in piece { is_his[cell] = true }
  Footing { is_his, stitches: piece.size, strength: piece.sum(cell => carpet.pattern[cell].lift) }
}

// Takes out a stitch that has unraveled. Returns false if that may have split the piece, which then
// has to be found afresh.
pub fn Footing.lose(edit self, cell: Cell, lift: Int) -> Bool {
  if not @is_his[cell] { return true }
  @is_his[cell] = false
  @stitches -= 1
  @strength -= lift
  @is_joined_round(cell)
}

// The stitches of this piece that aren't in the other.
pub fn Footing.without(self, other: Footing) -> List<Cell> {
  all_cells.filter(cell => @is_his[cell] and not other.is_his[cell])
}

// Whether the stitches beside a hole still hold on to each other, by way of those at its corners.
// Going round the hole, each chain of them has one end.
fn Footing.is_joined_round(self, hole: Cell) -> Bool {
  var ends = 0
  for (across, down) in [(0, -1), (1, 0), (0, 1), (-1, 0)] {
    if not @has(hole, across, down) { continue }
    if not (@has(hole, across - down, down + across) and @has(hole, -down, across)) { ends += 1 }
  }

  ends <= 1
}

fn Footing.has(self, from: Cell, across: Int, down: Int) -> Bool {
  cell_at(column_of(from) + across, row_of(from) + down) is some(cell) and @is_his[cell]
}
