// A run is the order in which one thread undoes the weave: back and forth, inward from one edge.
import ./carpet { Carpet }
import ./grid { Cell, cell_count, cells_where, column_of, columns, row_of, rows }

pub table Edge | label: Str {
  nose         | "nose"
  tail         | "tail"
  left         | "left edge"
  right        | "right edge"
}

// It climbs a lane that has `reach` stitches on each side of `start`, like a ladder in a stocking.
// Once that's gone, it takes the lanes beside it. A `start` on the edge of a gap has more cloth
// behind it, across the gap, and that goes last.
pub type Run {
  pub readonly edge: Edge,
  pub readonly start: Cell,
  reach: Reach,
  // Every cell, by rank. A forecast asks for hundreds of next stitches, too many to search for.
  order: List<Cell>,
}
  claim every cell: Cell { @order.has(cell) }
  claim every later in 0..@order.size {
    every earlier in 0..later {
      rank_in(@edge, @start, @reach, @order[earlier])
        <= rank_in(@edge, @start, @reach, @order[later])
    }
  }

type Reach = Int where 0 <= it <= rows

fn Run.new(edge: Edge, start: Cell, reach: Reach) -> Run {
  order = cells_where(_ => true).sorted_by(cell => rank_in(edge, start, reach, cell))
  Run { edge, start, reach, order }
}

// The gate's lane is as wide as the carpet, so it takes whole rows.
pub const gate_run = Run(:tail, cell_count - 1, columns)

pub fn spire_run(edge: Edge, start: Cell) -> Run { Run(edge, start, 2) }

// How far a cell is along an edge, and how far in from it.
fn Edge.locate(self, cell: Cell) -> (Int, Int) {
  (column, row) = (column_of(cell), row_of(cell))
  match self {
    :nose => (column, row)
    :tail => (column, rows - 1 - row)
    :left => (row, column)
    :right => (row, columns - 1 - column)
  }
}

// Even lanes that are one stitch wide number fewer than this.
const most_lanes = 2 * rows

// A cell with a lower rank goes sooner.
pub fn Run.rank(self, cell: Cell) -> Int { rank_in(@edge, @start, @reach, cell) }

fn rank_in(edge: Edge, start: Cell, reach: Reach, cell: Cell) -> Int {
  (along, depth) = edge.locate(cell)
  (start_along, start_depth) = edge.locate(start)
  aside = along - start_along
  lanes_away = (aside.abs() + reach) / (2 * reach + 1)
  lane = if aside < 0 { 2 * lanes_away } else { max(2 * lanes_away - 1, 0) }
  step = if depth % 2 == 0 { along } else { rows - 1 - along }
  lanes_before = if depth < start_depth - reach { lane + most_lanes } else { lane }
  (lanes_before * rows + depth) * rows + step
}

// The stitch that this run takes next. It passes over the one under the rider.
pub fn Run.next(self, carpet: Carpet) -> Cell? {
  claim if result is some(cell) { carpet.is_woven(cell) and cell != carpet.seat }
  claim (result is none) == every cell: Cell { cell == carpet.seat or not carpet.is_woven(cell) }
  claim if result is some(first) {
    every cell: Cell {
      if carpet.is_woven(cell) and cell != carpet.seat { @rank(first) <= @rank(cell) }
    }
  }

  @order.first_where(cell => carpet.is_woven(cell) and cell != carpet.seat)
}

pub spec fn Run.is_by_start(self, cell: Cell) -> Bool {
  (column_of(cell) - column_of(@start)).abs() <= @reach
    and (row_of(cell) - row_of(@start)).abs() <= @reach
}

// A run takes nothing that's far from the stitch that was brushed, until it has taken that one.
pub proof fn run_begins_by_its_start(run: Run, cell: Cell) {
  claim if run.rank(cell) <= run.rank(run.start) { run.is_by_start(cell) }
}

// The gate takes the carpet row by row from the tail, whichever way it goes along each one.
pub proof fn gate_goes_row_by_row(a: Cell, b: Cell) {
  claim if row_of(a) > row_of(b) { gate_run.rank(a) < gate_run.rank(b) }
}

// A spire's run takes the five lines of stitches around the one that was brushed before any others,
// and takes those inward from two lines short of that stitch.
pub proof fn spire_goes_in_from_its_edge(edge: Edge, start: Cell, a: Cell, b: Cell) {
  spec run = spire_run(edge, start)
  claim if is_in_lane(edge, start, a)
      and (not is_in_lane(edge, start, b) or is_nearer_to(edge, a, b)) {
    run.rank(a) < run.rank(b)
  }
}

spec fn is_in_lane(edge: Edge, start: Cell, cell: Cell) -> Bool {
  (across, down) = (column_of(cell) - column_of(start), row_of(cell) - row_of(start))
  match edge {
    :nose => across.abs() <= 2 and down >= -2
    :tail => across.abs() <= 2 and down <= 2
    :left => down.abs() <= 2 and across >= -2
    :right => down.abs() <= 2 and across <= 2
  }
}

spec fn is_nearer_to(edge: Edge, a: Cell, b: Cell) -> Bool {
  match edge {
    :nose => row_of(a) < row_of(b)
    :tail => row_of(a) > row_of(b)
    :left => column_of(a) < column_of(b)
    :right => column_of(a) > column_of(b)
  }
}
