import random
import ../rules/grid { all_cells, cell_count }
import ../rules/pattern

// The coil has every stitch that the cloth lacks.
fn coil_beside(cloth: Cloth) -> List<Vector> {
  coil_points(cloth, cell_count - cloth.connected.size - cloth.cut_off.size)
}

// A stitch's corner is 0.71 from its middle, and the coil's outline is 0.31 from its points.
fn stitches_under_coil(cloth: Cloth) -> Int {
  coil = coil_beside(cloth)
  (cloth.connected + cloth.cut_off).count(cell => {
    coil.any(point => point.distance_to(spot_of(cell)) < 1.02)
  })
}

test "a large coil doesn't hide a rug that still has most of its tail" {
  // Spires have taken the first 15 rows, and the gate only the last two.
  cloth = Cloth { pattern: pattern.medallion, connected: all_cells[15 * 19..25 * 19] }
  expect stitches_under_coil(cloth) == 0
}

test "the coil is beside the rug and inside the picture, whatever is left" (seed: u64) {
  var rng = random.new(seed)
  (last, share) = (rng.below(cell_count), rng.float())
  cells = all_cells[..last + 1].filter(cell => cell == last or rng.chance(share))
  cut = rng.below(cells.size) + 1
  cloth = Cloth { pattern: pattern.medallion, connected: cells[..cut], cut_off: cells[cut..] }
  expect stitches_under_coil(cloth) == 0
  expect coil_beside(cloth).all(point => point.x.abs() < 12.6 and point.y.abs() < 16.6)
}
