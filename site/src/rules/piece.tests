import ./dye { Dye }
import ./grid { columns }

// It's all madder, but for one gold stitch in the middle of the last row.
fn plain(seat: Cell) -> Carpet {
  Carpet(List.filled_by(cell_count, cell => if cell == 503 { Dye.gold } else { :madder }), seat)
}

fn cut_across_row_two(seat: Cell) -> Carpet {
  var carpet = plain(seat)
  for column in 0..columns { carpet.pull(2 * columns + column, 0, 1) }
  carpet
}

test "a whole carpet lifts with every stitch, and gold lifts three times as much" {
  expect lift_of(plain(0))
    == Lift { stitches: 513, strength: 515, column_moment: 515 * 9, row_moment: 513 * 13 + 2 * 26 }
}

test "once it's cut across, only the rider's side lifts" {
  expect lift_of(cut_across_row_two(0))
    == Lift { stitches: 38, strength: 38, column_moment: 38 * 9, row_moment: 19 }
  expect lift_of(cut_across_row_two(300)).strength == 24 * 19 + 2
}

test "one stitch woven back across the cut brings the rest with it" {
  var carpet = cut_across_row_two(0)
  carpet.weave_back()
  expect lift_of(carpet).stitches == 513 - 18
}

test "stitches that meet only at a corner aren't connected" {
  var carpet = plain(0)
  for cell in [1, 19] { carpet.pull(cell, 0, 1) }
  expect seat_piece(carpet) == [0]
}

test "the end of one row isn't connected to the start of the next" {
  var carpet = plain(18)
  for cell in [17, 37] { carpet.pull(cell, 0, 1) }
  expect seat_piece(carpet) == [18]
}
