// Paints what hangs in the air beside the carpet: lanterns and winds. The pen counts in yards.
import browser
import ../rules/course { Gust, tile }
import ../rules/vector { Vector }
import ./pen { Pen, at, box, oval, stroke }

pub fn paint_lantern(pen: Pen, place: Vector, time: F64) {
  at(pen, place + Vector { y: (time * 1.8 + place.x).sin() * 0.2 }, () => {
    glow = pen.create_radial_gradient(0, 0, 0.2, 0, 0, 3)
    glow.add_color_stop(0, "rgb(255 200 90 / 0.7)")
    glow.add_color_stop(1, "rgb(255 150 60 / 0)")
    pen.fill_style = glow
    pen.fill_rect(-3, -3, 6, 6)

    pen.rotate((time * 1.3 + place.y).sin() * 0.1)
    oval(pen, "#ff9d3c", 0.0, 0.0, 0.72, 0.85)
    oval(pen, "#ffd46e", 0.0, 0.0, 0.48, 0.85)
    oval(pen, "#fffbe0", 0.0, 0.0, 0.2, 0.8)
    box(pen, "#7a2b1e", -0.36, -0.98, 0.72, 0.24)
    box(pen, "#7a2b1e", -0.3, 0.74, 0.6, 0.2)
    box(pen, "#e0314b", -0.06, 0.94, 0.12, 0.55)
  })
}

// A gust is a pale square with a few arrows blowing across it.
pub fn paint_gust(pen: Pen, gust: Gust, time: F64) {
  at(pen, gust.place, () => {
    pen.rotate(gust.wind.y.atan2(gust.wind.x))
    box(pen, "rgb(255 235 200 / 0.07)", -tile / 2.0, -tile / 2.0, tile, tile)
    for lane in [-1.3, 1.2] {
      scatter = (gust.place.x * 12.9 + gust.place.y * 78.2 + lane).sin()
      age = (time * 0.8 + scatter * 3.0).floor_mod(1.0)
      (x, y) = ((age - 0.5) * tile + 1.0, lane + scatter * 0.8)
      pen.begin_path()
      pen.move_to(x - 2.4, y)
      pen.bezier_curve_to(x - 1.6, y - 0.35, x - 0.9, y + 0.2, x, y)
      pen.move_to(x - 0.35, y - 0.22)
      pen.line_to(x, y)
      pen.line_to(x - 0.3, y + 0.3)
      stroke(pen, "rgb(255 244 220 / {2.4 * age * (1.0 - age)})", 0.08)
    }
  })
}
