// The flights and carpets that the rules' tests share. Every test counts rows and columns from 0,
// as the grid does.
import random
import ./balance { center_of, spot_of }
import ./carpet { Carpet }
import ./course { Course }
import ./flight {
  Flight, Steering, drift_a_yard, leap_if_marooned, seat_at, start_run, with_carpet, with_perch,
}
import ./grid { Cell, all_cells, cell_at, cell_count, columns, neighbors, row_of, rows }
import ./level { Level }
import ./pattern
import ./pointing { seat_toward }
import ./run { Edge }
import ./vector { Vector }

pub const north = Steering.shuffle(Vector { y: -1.0 })
pub const south = Steering.shuffle(Vector { y: 1.0 })
pub const east = Steering.shuffle(Vector { x: 1.0 })

pub fn stitch_at(column: Int, row: Int) -> Cell {
  cell_at(column, row) else panic("that's off the carpet")
}

pub fn ring_of(flight: Flight) -> Vector { center_of(flight.lift()) }

pub fn over(chart: Str) -> Flight { Flight(Course.from_chart(chart), pattern.medallion) }
pub fn open_sky() -> Flight { over("T.........G") }

pub fn fly(edit flight: Flight, steering: Steering, seconds: F64) {
  for _ in 0..(seconds * 60.0).to_int_clamped() { flight.advance(steering) }
}

pub fn pointing_at(flight: Flight, spot: Vector) -> Steering {
  :head_for(seat_toward(flight.trail.carpet, spot))
}

// Holds Up, or points south, until this many yards are out.
pub fn fly_until_out(edit flight: Flight, yards: Int) {
  while flight.trail.yards() < yards { flight.advance(north) }
  while flight.trail.yards() > yards { flight.advance(pointing_at(flight, Vector { y: 200.0 })) }
}

// A carpet that has flown north for this many yards, with a run from the left or right end of `row`
// since it took off.
pub fn with_run(edge: Edge, row: Int, yards: Int) -> Flight {
  var flight = open_sky()
  start_run(edit flight, edge, stitch_at(if edge == :right { 18 } else { 0 }, row))
  fly_until_out(edit flight, yards)
  flight
}

pub fn with_holes(seat: Cell, holes: [Cell]) -> Flight { with_carpet(open_sky(), seat, holes) }

// The same flight with more holes, but never one under the rider.
pub fn without(flight: Flight, is_lost: fn(Cell) -> Bool) -> Flight {
  carpet = flight.trail.carpet
  holes = all_cells.filter(cell => not carpet.is_woven(cell) or is_lost(cell))
  with_carpet(flight, carpet.seat, holes)
}

// A flight whose carpet has lost the whole of one row.
pub fn cut_across(row: Int, seat: Cell) -> Flight {
  with_holes(seat, all_cells.filter(cell => row_of(cell) == row))
}

// The first four rows have 76 stitches, and six in row 1 are gold. So they lift 88, and their
// center of lift is 126 / 88 rows from the nose.
pub const nose_center = Vector { y: 126.0 / 88.0 - 13.0 }

// He's this many stitches to the right of that center, and the other 418 stitches are cut off.
pub fn on_cut_nose(stitches: Int) -> Flight {
  with_perch(cut_across(4, stitch_at(9 + stitches, 1)), Vector { y: nose_center.y + 12.0 })
}

// A rider anywhere on a carpet that's riddled with holes and slits. These make dead ends, winding
// ways, stitches that meet only at a corner, and pieces that are cut off.
pub fn tattered(edit rng: random.Rng) -> Flight {
  var holes = List.filled_by(rng.below(200), _ => Cell(rng.below(cell_count)))
  for _ in 0..rng.below(10) {
    (column, row) = (rng.below(columns), rng.below(rows))
    (across, down) = (rng.below(3) - 1, rng.below(3) - 1)
    for step in 0..rng.below(rows) {
      if cell_at(column + across * step, row + down * step) is some(cell) { holes.push(cell) }
    }
  }

  seat = Cell(rng.below(cell_count))
  with_perch(with_holes(seat, holes), spot_in(seat, edit rng) - spot_of(seat))
}

// A tattered carpet that has also lost a whole row, so that much of it is usually cut off.
pub fn tattered_and_cut(edit rng: random.Rng) -> Flight {
  flight = tattered(edit rng)
  cut = (row_of(flight.trail.carpet.seat) + 1 + rng.below(rows - 1)) % rows
  without(flight, cell => row_of(cell) == cut)
}

// A carpet of any design, whole or tattered, with up to ten threads out, some way into its flight.
pub fn snagged(edit rng: random.Rng) -> Flight {
  design = Level.all[rng.below(6)].design()
  var flight = if rng.chance(0.3) { tattered(edit rng) } else { Flight(open_sky().course, design) }
  for _ in 0..if rng.chance(0.5) { rng.below(4) } else { rng.below(10) } {
    (edge, column, row) = (Edge.all[rng.below(4)], rng.below(columns), rng.below(rows))
    start = match edge {
      _ if rng.chance(0.2) => stitch_at(column, row)
      :nose => stitch_at(column, 0)
      :tail => stitch_at(column, rows - 1)
      :left => stitch_at(0, row)
      :right => stitch_at(columns - 1, row)
    }

    start_run(edit flight, edge, start)
    for _ in 0..rng.below(8) { drift_a_yard(edit flight) }
  }

  for _ in 0..rng.below(120) / flight.trail.threads.size { drift_a_yard(edit flight) }
  seat_at(edit flight, rng.below(cell_count))
  flight = with_perch(flight, spot_in(0, edit rng) - spot_of(0))
  leap_if_marooned(edit flight)
  flight
}

pub fn any_direction(edit rng: random.Rng) -> Vector {
  Vector { x: rng.normal(), y: rng.normal() }.unit()
}

// Half of these are at the middle, an edge or a corner of a stitch, which makes for ties.
pub fn spot_in(cell: Cell, edit rng: random.Rng) -> Vector {
  spot_of(cell)
    + if rng.chance(0.5) {
      Vector { x: F64(rng.below(3) - 1), y: F64(rng.below(3) - 1) } / 2.0
    } else {
      Vector { x: rng.float() - 0.5, y: rng.float() - 0.5 }
    }
}

// It's never at the very edge of a stitch, which may count as the hole beside it.
pub fn place_on_piece(carpet: Carpet, edit rng: random.Rng) -> Vector {
  own = steps_from_seat(carpet).keys()
  cell = own[rng.below(own.size)]
  spot_of(cell).toward(spot_in(cell, edit rng), 0.999)
}

// A plain model of the rider's piece, which has the fewest steps, side by side over cloth, from the
// seat to each stitch that can be reached.
pub fn steps_from_seat(carpet: Carpet) -> Map<Cell, Int> {
  var steps = Map<Cell, Int>(), front: List<Cell> = [carpet.seat], count = 0
  while not front.is_empty() {
    for cell in front { steps[cell] = count }
    front = all_cells.filter(cell => {
      carpet.is_woven(cell) and not steps.has(cell) and neighbors(cell).any(it => steps.has(it))
    })

    count += 1
  }

  steps
}

pub fn distance_to_stitch(spot: Vector, cell: Cell) -> F64 {
  away = spot - spot_of(cell)
  Vector { x: max(away.x.abs() - 0.5, 0.0), y: max(away.y.abs() - 0.5, 0.0) }.length()
}
