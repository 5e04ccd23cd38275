import ./dye { Dye }
import ./helpers { stitch_at }

// The column and row of each stitch that the run takes, in order.
fn taken(run: Run, count: Int, seat: Cell = 0) -> List<(Int, Int)> {
  var carpet = Carpet(List.filled(cell_count, Dye.madder), seat)
  for _ in 0..count {
    if run.next(carpet) is some(cell) { carpet.pull(cell, 0, 1) }
  }

  carpet.loose.map(stitch => (column_of(stitch.cell), row_of(stitch.cell)))
}

test "the gate takes the last row, and comes back along the one before it" {
  cells = taken(gate_run, 39)
  expect cells[..19] == List.filled_by(19, column => (column, 26))
  expect cells[19..38] == List.filled_by(19, step => (18 - step, 25))
  expect cells[38] == (0, 24)
}

test "a spire's run starts on the edge that was brushed" {
  expect taken(spire_run(:left, stitch_at(0, 10)), 6)
    == [(0, 8), (0, 9), (0, 10), (0, 11), (0, 12), (1, 12)]
  expect taken(spire_run(:right, stitch_at(18, 10)), 2) == [(18, 8), (18, 9)]
  expect taken(spire_run(:nose, stitch_at(6, 0)), 2) == [(4, 0), (5, 0)]
  expect taken(spire_run(:tail, stitch_at(6, 26)), 2) == [(4, 26), (5, 26)]
}

test "a spire's run cuts right across before it widens" {
  cells = taken(spire_run(:left, stitch_at(0, 10)), 96)
  expect cells[..95].all(((_, row)) => 8 <= row <= 12)
  expect cells[95] == (0, 13)
}

test "a run that starts far in from its edge leaves what's behind it until last" {
  cells = taken(spire_run(:tail, stitch_at(9, 11)), 512)

  // Rows 0 to 13 have 266 stitches, and the rider holds one down.
  expect cells[0] == (11, 13) and cells[..265].all(((_, row)) => row <= 13)
}

test "a run takes everything in the end, but for the seat" {
  expect taken(gate_run, 600, seat: stitch_at(3, 26)).size == 512
}

test "no two stitches tie in a run, so its next one is never in doubt" (edge: Edge, start: Cell) {
  for run in [gate_run, spire_run(edge, start)] {
    expect Set.of(List.filled_by(cell_count, cell => run.rank(cell))).size == cell_count
  }
}
