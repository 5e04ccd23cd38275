// Paints a rug lying on the floor, with the wool that it lost coiled up beside it.
import browser
import math { pi, tau }
import ../rules/balance { spot_of }
import ../rules/carpet { Loose }
import ../rules/vector { Vector }
import ./palette { undyed }
import ./pen { Pen, at, box, line }
import ./rug { Cloth, Ripple, fill_cells, paint_rug }

// The picture's size, in stitches.
const width = 26.0
const height = 34.0

// In the coil, each stitch is this long, and each turn is this far outside the last.
const coiled_length = 0.4
const pitch = 0.42

// The coil reaches no lower than this.
const coil_floor = height / 2.0 - 0.8

pub fn paint_portrait(canvas: HTMLCanvasElement, cloth: Cloth, loose: [Loose]) {
  pen = canvas.get_context("2d") else return
  scale = F64(canvas.width) / width
  pen.set_transform(scale, 0, 0, scale, scale * width / 2.0, scale * height / 2.0)
  pen.line_cap = :round
  pen.line_join = :round
  paint_floor(pen)
  at(pen, Vector { x: 0.45, y: 0.6 }, () => {
    pen.fill_style = "rgb(6 2 16 / 0.55)"
    fill_cells(pen, cloth.connected, Ripple {})
  })

  // The thread's end goes under the rug, and the coil lies on top of the bare warp.
  coil = coil_points(cloth, loose.size)
  if loose.last() is some(latest) {
    line(pen, undyed, 0.14, [spot_of(latest.cell), coil[loose.size]])
  }

  paint_rug(pen, cloth, Ripple {})
  paint_coil(pen, coil, loose, coil_scale(cloth, loose.size))
}

fn paint_floor(pen: Pen) {
  box(pen, "#281b45", -width / 2.0, -height / 2.0, width, height)
  pen.save()
  pen.rotate(tau / 8.0)
  for row in -8..8 {
    for column in -8..8 {
      if (row + column) % 2 == 0 {
        box(pen, "#2e2050", F64(column) * 3.0, F64(row) * 3.0, 3.0, 3.0)
      }
    }
  }

  pen.restore()
}

// The stitch that left first is in the middle.
fn paint_coil(pen: Pen, coil: [Vector], loose: [Loose], scale: F64) {
  line(pen, "#120a24", (pitch + 0.2) * scale, coil)
  for index, stitch in loose {
    line(pen, stitch.dye.color, pitch * 0.75 * scale, coil[index..index + 2])
  }
}

// The coil lies just below the rug.
fn coil_points(cloth: Cloth, stitches: Int) -> List<Vector> {
  scale = coil_scale(cloth, stitches)
  radius = coil_point(stitches).length() * scale
  center = Vector { x: 10.5 - radius, y: min(hem_of(cloth) + 3.0 + radius, coil_floor - radius) }
  List.filled_by(stitches + 1, index => center + coil_point(index) * scale)
}

// A coil that has too little room there is drawn smaller, so that it hides none of the rug.
fn coil_scale(cloth: Cloth, stitches: Int) -> F64 {
  room = coil_floor - (hem_of(cloth) + 1.1)
  min(room / (2.0 * coil_point(stitches).length()), 1.0)
}

fn hem_of(cloth: Cloth) -> F64 { spot_of((cloth.connected + cloth.cut_off).max() else 0).y }

fn coil_point(index: Int) -> Vector {
  radius = (F64(index + 1) * coiled_length * pitch / pi).sqrt()
  angle = tau * radius / pitch
  Vector { x: angle.cos(), y: angle.sin() } * radius
}
