// Paints the forecast over the carpet. The pen counts in stitches from the carpet's middle.
import browser
import ../rules/forecast { Forecast }
import ../rules/grid { Cell, column_of, row_of }
import ./palette { ink }
import ./pen { Pen, stroke }
import ./rug { Ripple, fill_cells }

pub fn paint_marks(pen: Pen, forecast: Forecast, ripple: Ripple) {
  if forecast.cut is some(cut) { paint_shading(pen, cut.stitches, ripple) }
  paint_fraying(pen, forecast.frayed, ripple)
}

// The veil shows on pale wool, and the stripes on dark. They run from corner to corner of every
// third stitch, so they join up across the cloth.
fn paint_shading(pen: Pen, cells: [Cell], ripple: Ripple) {
  pen.fill_style = "rgb(10 4 28 / 0.5)"
  fill_cells(pen, cells, ripple)
  pen.begin_path()
  for cell in cells {
    if (column_of(cell) + row_of(cell)) % 3 != 0 { continue }
    spot = ripple.spot(cell)
    pen.move_to(spot.x - 0.5, spot.y + 0.5)
    pen.line_to(spot.x + 0.5, spot.y - 0.5)
  }

  stroke(pen, "#a9a2e0", 0.26)
}

// A wisp lies on the left of each stitch, and leaves the rest its own color. Its outline
// shows on ivory.
fn paint_fraying(pen: Pen, cells: [Cell], ripple: Ripple) {
  pen.begin_path()
  for cell in cells {
    spot = ripple.spot(cell)
    slant = if (column_of(cell) + row_of(cell)) % 2 == 0 { 0.07 } else { -0.07 }
    pen.move_to(spot.x - 0.27 - slant, spot.y - 0.3)
    pen.line_to(spot.x - 0.27 + slant, spot.y + 0.3)
  }

  stroke(pen, ink, 0.4)
  stroke(pen, "#ffffff", 0.24)
}
