// Paints the carpet, stitch by stitch. The pen counts in stitches from the carpet's middle.
import browser
import ../rules/balance { spot_of }
import ../rules/carpet { Carpet, Pattern }
import ../rules/dye { Dye }
import ../rules/grid { Cell, cell_at, cell_count, column_of, columns, row_of, rows }
import ../rules/piece { seat_piece }
import ../rules/vector { Vector }
import ./palette { undyed }
import ./pen { Pen, stroke }

// A wave that travels down the carpet. Its height is in stitches.
pub data Ripple { phase: F64 = 0.0, height: F64 = 0.0 }

fn Ripple.angle(self, cell: Cell) -> F64 {
  F64(row_of(cell)) * 0.42 + F64(column_of(cell)) * 0.1 - @phase
}

pub fn Ripple.spot(self, cell: Cell) -> Vector {
  spot_of(cell) + Vector { x: @angle(cell).cos() * 0.5, y: @angle(cell).sin() } * @height
}

// What there is to paint. The cells that are `cut_off` aren't connected to the rider's seat.
pub data Cloth { pattern: Pattern, connected: List<Cell>, cut_off: List<Cell> = [] }

pub fn Cloth.of(carpet: Carpet) -> Cloth {
  claim result.pattern == carpet.pattern and result.connected == seat_piece(carpet)
  claim every cell: Cell {
    result.cut_off.has(cell) == (carpet.is_woven(cell) and not result.connected.has(cell))
  }

  connected = seat_piece(carpet)
  is_connected = mask_of(connected)
  var cut_off = List<Cell>()
  for cell in 0..cell_count {
    if carpet.is_woven(cell) and not is_connected[cell] { cut_off.push(cell) }
  }

  Cloth { pattern: carpet.pattern, connected, cut_off }
}

// Says of each cell whether it's one of these, so that it needn't be searched for.
fn mask_of(cells: [Cell]) -> List<Bool> {
  claim result.size == cell_count and every cell: Cell { result[cell] == cells.has(cell) }

  var mask = List.filled(cell_count, false)
  for cell in cells { mask[cell] = true }
  mask
}

// A piece that's been cut off still hangs from the warp, but its magic has gone out.
pub fn paint_rug(pen: Pen, cloth: Cloth, ripple: Ripple) {
  paint_warp(pen, ripple)
  pen.global_alpha = 0.3
  paint_stitches(pen, cloth.pattern, cloth.cut_off, ripple)
  pen.global_alpha = 1.0
  paint_fringe(pen, cloth.connected, ripple)

  // A pale hem keeps a dark border from being lost against the night.
  pen.fill_style = undyed
  fill_cells(pen, cloth.connected, ripple, spread: 0.2)
  paint_stitches(pen, cloth.pattern, cloth.connected, ripple)
}

// The bare warp shows how large the carpet used to be.
fn paint_warp(pen: Pen, ripple: Ripple) {
  pen.begin_path()
  for column in 0..columns {
    for row in 0..rows {
      spot = ripple.spot(row * columns + column)
      if row == 0 { pen.move_to(spot.x, spot.y) } else { pen.line_to(spot.x, spot.y) }
    }
  }

  stroke(pen, "rgb(255 240 210 / 0.16)", 0.1)
}

fn paint_fringe(pen: Pen, cells: [Cell], ripple: Ripple) {
  is_woven = mask_of(cells)
  pen.begin_path()
  for cell in cells {
    for side in [-1, 1] {
      beyond = cell_at(column_of(cell), row_of(cell) + side)
      if beyond is some(next) and is_woven[next] { continue }
      spot = ripple.spot(cell)
      sway = (F64(cell) * 1.7 + ripple.phase * 1.5).sin() * (0.15 + ripple.height)
      pen.move_to(spot.x, spot.y)
      pen.line_to(spot.x + sway, spot.y + F64(side) * 1.6)
    }
  }

  stroke(pen, undyed, 0.26)
}

fn paint_stitches(pen: Pen, pattern: Pattern, cells: [Cell], ripple: Ripple) {
  for dye in Dye.all {
    pen.fill_style = dye.color
    fill_cells(pen, cells.filter(cell => pattern[cell] == dye), ripple)
  }

  // A shadow in the shape of a V under each stitch makes the squares look like wool.
  pen.begin_path()
  for cell in cells {
    spot = ripple.spot(cell)
    pen.move_to(spot.x - 0.42, spot.y + 0.1)
    pen.line_to(spot.x, spot.y + 0.44)
    pen.line_to(spot.x + 0.42, spot.y + 0.1)
  }

  stroke(pen, "rgb(30 5 30 / 0.24)", 0.13)
}

// The squares overlap a little, so that no gaps open between them as the carpet ripples.
pub fn fill_cells(pen: Pen, cells: [Cell], ripple: Ripple, spread: F64 = 0.0) {
  half = 0.52 + ripple.height * 0.22 + spread
  pen.begin_path()
  for cell in cells {
    spot = ripple.spot(cell)
    pen.rect(spot.x - half, spot.y - half, half * 2.0, half * 2.0)
  }

  pen.fill()
}
