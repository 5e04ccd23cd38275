import random
import ./grid { all_cells }
import ./helpers { tattered, with_holes }

test "a footing that says it's whole is the rider's piece, whatever is round the new hole" {
  // The hole is in the middle, at an edge or in a corner, and nothing is left but what's round it.
  hole = Cell(each(256, 247, 265, 9, 0, 512))
  round = all_cells.filter(cell => {
    max((column_of(cell) - column_of(hole)).abs(), (row_of(cell) - row_of(hole)).abs()) == 1
  })

  for shape in 1..1 << round.size {
    kept = round.filter(cell => (shape >> (round.find(cell) else 0)) & 1 == 1)
    holes = all_cells.filter(cell => cell != hole and not kept.has(cell))
    var carpet = copy with_holes(kept[0], holes).trail.carpet
    var footing = Footing.of(carpet)
    carpet.pull(hole, 0, 0)
    is_whole = footing.lose(hole)
    expect is_whole == (footing == Footing.of(carpet))
  }
}

test "a footing keeps up with a carpet of any shape as it unravels" (seed: u64) {
  var rng = random.new(seed)
  var carpet = copy tattered(edit rng).trail.carpet
  var footing = Footing.of(carpet)
  for _ in 0..100 {
    cell = Cell(rng.below(cell_count))
    if cell == carpet.seat { continue }
    already_out = carpet.loose.size
    carpet.pull(cell, 0, 0)
    footing.catch_up(carpet, carpet.loose[already_out..])
    lift = piece.lift_of(carpet)
    expect footing.stitches == lift.stitches and footing.strength == lift.strength
  }
}
