// Paints the rider, and the point that he balances on. The pen counts in stitches.
import browser
import ../rules/vector { Vector }
import ./palette { ink }
import ./pen { Pen, at, disc, line, oval, ring, stroke }

const skin = "#c98a5b"

pub fn paint_center_of_lift(pen: Pen, center: Vector, rider: Vector) {
  for (color, width) in [(ink, 0.75), ("#ffffff", 0.35)] {
    ring(pen, color, width, center, 1.25)
    line(pen, color, width * 0.8, [center, rider])
  }
}

// He sits cross-legged on `spot`, and leans the way that the carpet does.
pub fn paint_rider(pen: Pen, spot: Vector, lean: Vector, wind: Vector) {
  at(pen, spot, () => {
    oval(pen, "rgb(20 5 25 / 0.5)", 0.2, 0.5, 2.9, 1.4)
    limb(pen, "#7b3fa0", 1.5, [Vector { x: -1.7 }, Vector { y: 0.35 }, Vector { x: 1.7 }])
    pen.rotate(lean.x * 0.3)
    pen.scale(1.0, 1.0 - lean.y * 0.1)
    paint_scarf(pen, wind)
    paint_body(pen, lean)
    paint_head(pen, lean)
  })
}

// An outline keeps him from being lost in the pattern.
fn limb(pen: Pen, color: Str, width: F64, points: [Vector]) {
  line(pen, ink, width + 0.5, points)
  stroke(pen, color, width)
}

// `wind` is the air that's going past him, with a length of up to 1.
fn paint_scarf(pen: Pen, wind: Vector) {
  neck = Vector { y: -3.3 }
  tip = neck + wind * 4.0 + Vector { x: 0.6, y: 1.2 }
  limb(pen, "#ff7a3d", 0.6, [neck, neck.toward(tip, 0.5) - Vector { y: 0.5 }, tip])
}

fn paint_body(pen: Pen, lean: Vector) {
  for side in [-1.0, 1.0] {
    hand = Vector { x: side * 2.9, y: -1.9 + side * lean.x * 0.9 }
    limb(pen, "#fffaf0", 0.7, [Vector { x: side * 0.7, y: -2.7 }, hand])
    disc(pen, skin, hand.x, hand.y, 0.45)
  }

  limb(pen, "#fffaf0", 2.0, [Vector { y: -1.0 }, Vector { y: -2.4 }])
  line(pen, "#ff7a3d", 0.55, [Vector { x: -0.8, y: -0.8 }, Vector { x: 0.8, y: -0.8 }])
}

fn paint_head(pen: Pen, lean: Vector) {
  disc(pen, ink, 0.0, -4.1, 1.25)
  oval(pen, ink, 0.0, -5.2, 1.8, 1.3)
  disc(pen, skin, 0.0, -4.1, 1.0)
  oval(pen, "#fffaf0", 0.0, -5.2, 1.55, 1.05)
  disc(pen, "#e0314b", lean.x * 0.5, -5.1, 0.4)
  for side in [-0.4, 0.4] {
    disc(pen, ink, side + lean.x * 0.3, -3.85 + lean.y * 0.12, 0.15)
  }
}
