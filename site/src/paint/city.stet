// Paints the city far below. As in a miniature, the ground is seen from above and the houses from
// the front. It has no edge, since each lot is made up from its own position.
import browser
import random { Rng }
import ../rules/vector { Vector }
import ./camera { Camera }
import ./light { Light }
import ./palette { lamplight }
import ./pen { Pen, arch, at, box, disc, oval }

const lot_size = 3.0

// `depth` is how large the ground looks beside the carpet. It slides by more slowly for the same
// reason, which is what makes the carpet seem high.
pub fn paint_city(pen: Pen, camera: Camera, light: Light, depth: F64) {
  box(pen, light.ground, 0.0, 0.0, camera.screen.x, camera.screen.y)
  scale = camera.pixels_per_yard() * depth
  first = (camera.focus - camera.focus_pixel() / scale) / lot_size
  last = first + camera.screen / (scale * lot_size)
  at(pen, camera.focus_pixel() - camera.focus * scale, () => {
    pen.scale(scale, scale)
    for row in whole(first.y)..=whole(last.y) + 2 {
      for column in whole(first.x) - 1..=whole(last.x) + 2 { paint_lot(pen, light, column, row) }
    }
  })

  haze = pen.create_linear_gradient(0, 0, 0, camera.screen.y)
  haze.add_color_stop(0, light.haze)
  haze.add_color_stop(1, "rgb(14 8 34 / 0.4)")
  pen.fill_style = haze
  pen.fill_rect(0, 0, camera.screen.x, camera.screen.y)
}

fn whole(number: F64) -> Int { number.floor().to_int_clamped(-100_000, 100_000) }

fn paint_lot(pen: Pen, light: Light, column: Int, row: Int) {
  var dice = random.new(column * 1_000_003 + row)
  foot =
    Vector { x: F64(column) + dice.float() * 0.45, y: F64(row) + dice.float() * 0.5 } * lot_size

  // Two slow waves lay out the gardens between the crowded quarters.
  greenery =
    (F64(column) * 0.5 + F64(row) * 0.21).sin() + (F64(row) * 0.43 - F64(column) * 0.17).sin()
  if greenery > 0.9 or dice.chance(0.1) {
    paint_garden(pen, light, foot, edit dice)
  } else if dice.chance(0.9) {
    paint_house(pen, light, foot, edit dice)
  }
}

fn paint_garden(pen: Pen, light: Light, foot: Vector, edit dice: Rng) {
  if dice.chance(0.12) {
    box(pen, light.roof, foot.x - 1.2, foot.y - 1.4, 2.4, 1.4)
    box(pen, "#2f6f8a", foot.x - 1.05, foot.y - 1.25, 2.1, 1.1)
    return
  }

  for tree in 0..=dice.below(3) {
    (x, height) = (foot.x + F64(tree) * 0.75 - 0.7, 0.6 + dice.float() * 0.5)
    oval(pen, light.leaf, x, foot.y - height + dice.float() * 0.4, 0.32, height)
  }
}

fn paint_house(pen: Pen, light: Light, foot: Vector, edit dice: Rng) {
  (width, height) = (1.6 + dice.float() * 1.2, 0.9 + dice.float() * 0.9)
  (left, eaves) = (foot.x - width / 2.0, foot.y - height)
  box(pen, "rgb(10 4 26 / 0.2)", left + 0.25, eaves, width + 0.15, height + 0.25)
  box(pen, light.wall, left, eaves, width, height)
  box(pen, light.roof, left, eaves - 1.0, width, 1.0)
  if dice.chance(0.3) {
    arch(pen, light.wall, foot.x, eaves - 0.25, 0.62, 0.1)
    disc(pen, light.roof, foot.x - 0.2, eaves - 0.68, 0.13)
  } else {
    box(pen, "rgb(10 4 26 / 0.13)", left + 0.14, eaves - 0.86, width - 0.28, 0.72)
  }

  arch(pen, light.ground, foot.x - width * 0.22, foot.y, 0.2, 0.4)
  glass = if dice.chance(0.4) { lamplight } else { light.ground }
  arch(pen, glass, foot.x + width * 0.22, eaves + 0.65, 0.12, 0.22)
}
