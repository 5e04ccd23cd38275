// Paints what reaches up to the carpet: the spires, the gate and the terrace. The pen counts in
// yards.
import browser
import math { tau }
import ../rules/course { Spire, terrace_radius }
import ../rules/vector { Vector }
import ./light { Light }
import ./palette { ink, lamplight, stone }
import ./pen { Pen, arch, at, box, disc, line, oval, ring, stroke }

const gilt = "#f5c451"
const tower_height = 8.0

// `slant` is how far a tower's foot is to the side of its top, for each yard of its height.
pub data Outlook { light: Light, slant: F64 }

// Paints a wall that hangs from the origin and fades into the streets, and then what's on it.
fn paint_wall(pen: Pen, outlook: Outlook, half_width: F64, height: F64, details: fn()) {
  pen.save()
  pen.transform(1, 0, outlook.slant, 1, 0, 0)
  fade = pen.create_linear_gradient(0, 0, 0, height)
  fade.add_color_stop(0.1, stone)
  fade.add_color_stop(0.75, outlook.light.wall)
  fade.add_color_stop(1, "{outlook.light.wall}00")
  pen.fill_style = fade
  pen.fill_rect(-half_width, 0, half_width * 2.0, height)

  shade = pen.create_linear_gradient(0, 0, 0, height)
  shade.add_color_stop(0, "rgb(30 10 50 / 0.3)")
  shade.add_color_stop(1, "rgb(30 10 50 / 0)")
  pen.fill_style = shade
  shade_width = min(half_width * 0.6, 1.2)
  pen.fill_rect(half_width - shade_width, 0, shade_width, height)
  details()
  pen.restore()
}

// Only the dome is as high as the carpet, and it fills the circle that counts as a brush.
pub fn paint_spire(pen: Pen, spire: Spire, outlook: Outlook, is_caught: Bool) {
  radius = spire.radius
  half = radius * 0.55
  at(pen, spire.place, () => {
    paint_wall(pen, outlook, half, tower_height + radius, () => {
      box(pen, "#2a8f9a", -half, radius + 0.1, half * 2.0, 0.3)
      arch(pen, "#ffcf78", 0.0, radius + 1.6, half * 0.3, 0.5)
      box(pen, stone, -half - 0.3, radius + 1.7, half * 2.0 + 0.6, 0.35)
      box(pen, "rgb(30 10 50 / 0.35)", -half, radius + 2.05, half * 2.0, 0.3)
    })

    if is_caught { disc(pen, "rgb(255 90 90 / 0.35)", 0.0, 0.0, radius + 0.6) }
    paint_dome(pen, radius, if radius > 2.0 { "#e3a437" } else { "#23aeb4" })
  })
}

pub fn finial_of(spire: Spire) -> Vector { spire.place - Vector { y: 1.3 * spire.radius } }

fn paint_dome(pen: Pen, radius: F64, color: Str) {
  pen.save()
  pen.scale(radius, radius)
  line(pen, gilt, 0.07, [Vector { y: -1.0 }, Vector { y: -1.45 }])
  disc(pen, gilt, 0.0, -1.3, 0.09)
  trace_onion(pen, 1.0)
  glaze = pen.create_radial_gradient(-0.4, -0.3, 0.05, -0.15, 0, 1.35)
  glaze.add_color_stop(0, "#f3fff0")
  glaze.add_color_stop(0.35, color)
  glaze.add_color_stop(1, "#2a1b4d")
  pen.fill_style = glaze
  pen.fill()
  stroke(pen, ink, 0.07 / radius)
  for rib in [0.68, 0.26] {
    trace_onion(pen, rib)
    stroke(pen, "rgb(25 15 60 / 0.28)", 0.06 / radius)
  }

  line(pen, gilt, 0.14, [Vector { x: -0.6, y: 0.9 }, Vector { x: 0.6, y: 0.9 }])
  pen.restore()
}

fn trace_onion(pen: Pen, width: F64) {
  pen.begin_path()
  pen.move_to(-0.58 * width, 0.88)
  pen.bezier_curve_to(-1.2 * width, 0.45, -1.1 * width, -0.35, -0.55 * width, -0.68)
  pen.quadratic_curve_to(-0.12 * width, -0.92, 0, -1.15)
  pen.quadratic_curve_to(0.12 * width, -0.92, 0.55 * width, -0.68)
  pen.bezier_curve_to(1.1 * width, -0.35, 1.2 * width, 0.45, 0.58 * width, 0.88)
  pen.close_path()
}

// The thread is caught on the spike at `place`, and the gate stands below it.
pub fn paint_gate(pen: Pen, place: Vector, outlook: Outlook) {
  at(pen, place + Vector { y: 1.6 }, () => {
    at(pen, Vector { y: 2.6 }, () => paint_wall(pen, outlook, 13.0, 7.0, () => {
      for merlon in -13..13 { arch(pen, stone, F64(merlon) + 0.5, 0.05, 0.32, 0.3) }
      for bay in [-11.0, -8.5, -6.0, 6.0, 8.5, 11.0] { arch(pen, "#5b3050", bay, 3.4, 0.65, 1.7) }
    }))

    paint_wall(pen, outlook, 4.0, 11.0, () => paint_portal(pen))
    line(pen, gilt, 0.16, [Vector {}, Vector { y: -1.7 }])
    disc(pen, gilt, 0.0, -0.8, 0.28)
  })
}

fn paint_portal(pen: Pen) {
  for merlon in -4..4 { arch(pen, stone, F64(merlon) + 0.5, 0.05, 0.34, 0.25) }
  box(pen, "#1f4f8f", -3.3, 0.6, 6.6, 7.4)
  for tile in 0..9 { disc(pen, gilt, F64(tile) * 0.7 - 2.8, 1.1, 0.16) }
  arch(pen, "#23aeb4", 0.0, 8.0, 2.6, 3.7)
  arch(pen, gilt, 0.0, 8.0, 2.15, 3.6)
  arch(pen, "#2b1433", 0.0, 8.0, 2.0, 3.6)
  arch(pen, lamplight, 0.0, 8.0, 1.0, 1.8)
}

// The terrace is a round roof garden, with a star to land on.
pub fn paint_terrace(pen: Pen, place: Vector, outlook: Outlook, time: F64) {
  rim = terrace_radius + 0.7
  at(pen, place, () => {
    paint_wall(pen, outlook, rim - 0.5, tower_height + rim, () => {
      for bay in -2..=2 { arch(pen, lamplight, F64(bay) * 1.7, rim + 2.6, 0.4, 1.1) }
    })

    oval(pen, "#8a5f58", 0.0, 0.5, rim, rim)
    disc(pen, "#f0dcb8", 0.0, 0.0, rim)
    disc(pen, "#1c6a5c", 0.0, 0.0, terrace_radius)
    for (color, size) in [("#f0dcb8", 2.7), ("#1f4f8f", 2.45), (gilt, 1.0)] {
      for _ in 0..2 {
        box(pen, color, -size, -size, size * 2.0, size * 2.0)
        pen.rotate(tau / 8.0)
      }
    }

    for _ in 0..16 {
      disc(pen, "#e0584b", terrace_radius + 0.35, 0.0, 0.16)
      pen.rotate(tau / 16.0)
    }

    pulse = (time * 0.6).floor_mod(1.0)
    ring(pen, "rgb(255 225 140 / {0.7 * (1.0 - pulse)})", 0.14, Vector {}, rim + pulse * 1.6)
  })
}
