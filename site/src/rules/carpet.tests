// No two cells that touch have the same color, so a stitch that comes back in the wrong place
// shows.
fn striped() -> Carpet {
  Carpet(List.filled_by(cell_count, cell => Dye.all[cell % 8]), 100)
}

test "a pulled stitch leaves a hole, and takes its color into the thread" {
  var carpet = striped()
  carpet.pull(7, 0, 1)
  expect not carpet.is_woven(7)
  expect carpet.loose == [Loose { cell: 7, dye: :gold, thread: 0, yard: 1 }]
}

test "a stitch can't be pulled twice, or from under the rider" {
  var carpet = striped()
  for cell in [7, 7, 100] { carpet.pull(cell, 0, 1) }
  expect carpet.loose.map(stitch => stitch.cell) == [7]
}

test "the rider can't sit on a hole" {
  var carpet = striped()
  carpet.pull(101, 0, 1)
  carpet.sit(101)
  expect carpet.seat == 100
  carpet.sit(99)
  expect carpet.seat == 99
}

test "weaving back passes through every earlier carpet in reverse" (cells: List<Cell>) {
  var carpet = striped()
  var earlier = List<Carpet>()
  for yard, cell in cells {
    if not carpet.is_woven(cell) or cell == carpet.seat { continue }
    earlier.push(carpet)
    carpet.pull(cell, yard % 3, yard)
  }

  for before in earlier.reversed() {
    carpet.weave_back()
    expect carpet == before
  }

  carpet.weave_back()
  expect carpet == striped()
}
