// Places on the carpet, and how it leans. A spot is measured in stitches from the middle of the
// carpet as it was woven.
import ./carpet { Carpet }
import ./grid { Cell, cell_at, cell_count, column_of, columns, row_of, rows }
import ./piece { Lift }
import ./vector { Vector }

// The width of a stitch in the weave, in yards.
pub const stitch_size = 0.25

// The lift that it takes to keep the rider in the air.
pub const rider_weight = 190

pub const middle_cell: Cell = cell_count / 2
const middle = Vector { x: F64(columns - 1) / 2.0, y: F64(rows - 1) / 2.0 }

// Within this many stitches of the center of lift, the carpet flies level.
pub const level_zone = 0.6

// Where the rider is within the stitch that he sits on.
pub type Perch = Vector where it.x.abs() <= 0.5 and it.y.abs() <= 0.5

pub fn spot_of(cell: Cell) -> Vector {
  Vector { x: F64(column_of(cell)), y: F64(row_of(cell)) } - middle
}

pub fn cell_under(spot: Vector) -> Cell? {
  (column, row) = ((spot.x + middle.x).round(), (spot.y + middle.y).round())
  cell_at(column.to_int_clamped(), row.to_int_clamped())
}

// Rounding never puts a spot that's just inside a stitch on the next one.
pub proof fn is_within_stitch(cell: Cell, offset: Vector) {
  require offset.x.abs() <= 0.4999999 and offset.y.abs() <= 0.4999999
  claim cell_under(spot_of(cell) + offset) == some(cell)

  spot = spot_of(cell) + offset
  rounds_to(spot.x + middle.x, column_of(cell))
  rounds_to(spot.y + middle.y, row_of(cell))
}

proof fn rounds_to(number: F64, whole: Int) {
  require 0 <= whole < rows and (number - F64(whole)).abs() <= 0.49999999
  claim number.round().to_int_clamped() == whole

  prove (number.round() - F64(whole)).abs() < 1.0
  prove (F64(number.round().to_int_clamped()) - F64(whole)).abs() < 1.0
}

pub fn is_on(piece: [Cell], spot: Vector) -> Bool {
  cell_under(spot) is some(cell) and piece.has(cell)
}

pub fn center_of(lift: Lift) -> Vector {
  Vector { x: F64(lift.column_moment), y: F64(lift.row_moment) } / F64(lift.strength) - middle
}

// The middle of all the cloth that's left, connected or not. Unlike the center of lift, this
// doesn't jump when the carpet is cut in two, so it's what the threads and the camera follow.
pub fn middle_of_cloth(carpet: Carpet) -> Vector {
  var total = Vector {}
  for cell in 0..cell_count {
    if carpet.is_woven(cell) { total += spot_of(cell) }
  }

  total / F64(cell_count - carpet.loose.size)
}

// Which way the rider's weight tips the carpet, with a length from 0 to 1. A small piece tips more
// easily than a large one.
pub fn lean(lift: Lift, rider: Vector) -> Vector {
  offset = rider - center_of(lift)
  full_lean = max(0.34 * F64(lift.stitches).sqrt(), 1.0)
  offset.unit() * ((offset.length() - level_zone) / full_lean).clamp(0.0, 1.0)
}
