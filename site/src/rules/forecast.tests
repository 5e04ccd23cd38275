import random
import ./flight { Flight, drift_a_yard, seat_at, start_run }
import ./grid { all_cells, row_of }
import ./helpers { fly_until_out, open_sky, snagged, stitch_at, with_holes, with_run }
import ./level { Level }
import ./piece { seat_piece }

// The sample flights are on the first flight's carpet, so they go by its par.
fn forecast(flight: Flight) -> Forecast {
  Forecast.of(flight.trail, flight.perch, Level.palace_gate.par)
}

fn counts(flight: Flight) -> (Int, Int) {
  (forecast(flight).sinks_in, forecast(flight).under_par_in)
}

test "at takeoff, he sinks in 346 yards and is under par in 129" {
  expect counts(Level.palace_gate.take_off()) == (346, 129)
}

test "the counts fall as yards go out, and rise as they come in" {
  var flight = open_sky()
  fly_until_out(edit flight, 40)
  expect counts(flight) == (306, 89)
  fly_until_out(edit flight, 20)
  expect counts(flight) == (326, 109)
}

test "a run from the left edge sinks him on the yard that cuts the carpet" {
  var flight = with_run(:left, 6, 59)
  expect flight.trail.carpet.seat == stitch_at(9, 0) and counts(flight) == (31, 5)
  for (yards, expected) in [
    (60, (30, 4)), (63, (27, 1)), (64, (26, 0)), (89, (1, 0)), (90, (0, 0)),
  ] {
    fly_until_out(edit flight, yards)
    expect counts(flight) == expected
  }
}

test "sitting across the gap gives him 52 more yards" {
  var flight = with_run(:left, 6, 60)
  seat_at(edit flight, stitch_at(9, 11))
  expect counts(flight) == (82, 4)
}

test "a yard that leaves him on a scrap is judged after his leap" {
  expect forecast(with_run(:left, 3, 60)).sinks_in == 115
}

test "a second spire changes the forecast at once" {
  var flight = with_run(:left, 6, 40)
  expect counts(flight) == (50, 24)
  start_run(edit flight, :right, stitch_at(18, 6))
  expect counts(flight) == (25, 16)
}

fn frayed(flight: Flight) -> List<Cell> { forecast(flight).frayed }
fn cut_of(flight: Flight) -> Cut { forecast(flight).cut else panic("no cut is coming") }

test "the gate's next ten stitches are frayed, and it never makes a cut" {
  var flight = open_sky()
  expect frayed(flight) == all_cells[stitch_at(0, 26)..=stitch_at(9, 26)]
  expect forecast(flight).cut is none
  fly_until_out(edit flight, 40)
  expect frayed(flight) == all_cells[stitch_at(2, 24)..=stitch_at(11, 24)]
}

test "a cut is foreseen from 30 yards, and winding one in takes the warning away" {
  var flight = with_run(:left, 6, 59)
  expect frayed(flight).size == 20 and forecast(flight).cut is none
  fly_until_out(edit flight, 60)
  cut = cut_of(flight)
  expect cut.yards == 30 and cut.takes_stronger_part
  expect cut.stitches.size == 256 and cut.stitches.all(cell => row_of(cell) >= 4)
  fly_until_out(edit flight, 59)
  expect forecast(flight).cut is none
}

test "the shaded stitches are cut off on the yard that was said, and then fray there" {
  var flight = with_run(:left, 6, 60)
  shaded = cut_of(flight).stitches
  fly_until_out(edit flight, 89)
  expect cut_of(flight).yards == 1 and cut_of(flight).stitches == shaded
  fly_until_out(edit flight, 90)
  expect cut_off(flight) == shaded and forecast(flight).cut is none
  expect frayed(flight).size == 20 and frayed(flight).all(cell => shaded.has(cell))
}

test "from across the gap, it's the nose that will be cut off" {
  var flight = with_run(:left, 6, 60)
  seat_at(edit flight, stitch_at(9, 11))
  expect cut_of(flight) == Cut { yards: 30, stitches: all_cells[..76], takes_stronger_part: false }
}

test "the scrap that he'll leap from is shaded, though he's on it" {
  flight = with_run(:left, 3, 60)
  expect flight.trail.carpet.seat == stitch_at(9, 0)
  expect cut_of(flight) == Cut { yards: 30, stitches: all_cells[..19], takes_stronger_part: false }
}

test "a second spire frays its own stitches, and brings the cut nearer" {
  var flight = with_run(:left, 6, 40)
  start_run(edit flight, :right, stitch_at(18, 6))
  expect frayed(flight).size == 30
  expect cut_of(flight).yards == 25 and cut_of(flight).stitches.size == 277
}

test "a snip takes the cut away at once, and nothing is cut off when it was due" {
  var flight = with_run(:left, 6, 60)
  expect flight.lift().stitches == 392 and counts(flight) == (30, 4) and cut_of(flight).yards == 30
  flight.snip()
  expect flight.lift().stitches == 392 and flight.lift().strength * 100 / 190 == 245
  expect counts(flight) == (231, 8) and forecast(flight).cut is none
  expect frayed(flight) == all_cells[stitch_at(6, 23)..=stitch_at(15, 23)]

  fly_until_out(edit flight, 90)
  expect flight.lift().stitches == 362 and forecast(flight).sinks_in == 201
  expect cut_off(flight).is_empty()
}

test "a snip is in time on the last yard before a cut" {
  var flight = with_run(:left, 6, 89)
  expect cut_of(flight).yards == 1 and forecast(flight).sinks_in == 1
  flight.snip()
  expect forecast(flight).sinks_in == 177
  fly_until_out(edit flight, 100)
  expect flight.lift().stitches == 323 and cut_off(flight).is_empty()
}

test "with two spires, a snip stops the second one's run, and the first one's cut still comes" {
  var flight = with_run(:left, 6, 40)
  start_run(edit flight, :right, stitch_at(18, 6))
  fly_until_out(edit flight, 45)
  expect flight.lift().stitches == 416 and cut_of(flight).yards == 20
  flight.snip()
  expect counts(flight) == (38, 16) and forecast(flight).cut is none

  snipped = copy flight
  flight.snip()
  expect flight == snipped
  fly_until_out(edit flight, 55)
  expect flight.lift().stitches == 396
  expect cut_of(flight).yards == 28 and cut_of(flight).stitches.size == 260
}

// All that's left is three stitches of the last row, and a strip that goes up from each end of
// them. The gate's next yard takes the left end, which cuts that strip off. He's on the right.
fn two_strips(column: Int, left: Int, right: Int) -> Flight {
  cloth = all_cells[stitch_at(column, 26)..=stitch_at(column + 2, 26)]
    + List.filled_by(left, up => stitch_at(column, 25 - up))
    + List.filled_by(right, up => stitch_at(column + 2, 25 - up))
  with_holes(stitch_at(column + 2, 26), all_cells.filter(cell => not cloth.has(cell)))
}

test "eight stitches are a cut, and seven aren't" {
  expect cut_of(two_strips(0, 8, 3)).yards == 1 and cut_of(two_strips(0, 8, 3)).stitches.size == 8
  expect forecast(two_strips(0, 7, 3)).cut is none
}

test "the stronger part goes by lift and not by size, and he keeps it in a tie" {
  // Columns 0 and 2 have no gold, and he keeps two stitches of the last row as well as his strip.
  expect not cut_of(two_strips(0, 10, 8)).takes_stronger_part
  expect cut_of(two_strips(0, 11, 8)).takes_stronger_part

  // These eight of column 1 have three of gold, so they lift 14.
  expect cut_of(two_strips(1, 8, 11)).takes_stronger_part
  expect not cut_of(two_strips(1, 8, 12)).takes_stronger_part
}

fn cut_off(flight: Flight) -> List<Cell> {
  own = Set.of(seat_piece(flight.trail.carpet))
  all_cells.filter(cell => flight.trail.carpet.is_woven(cell) and not own.has(cell))
}

fn strength_of(cells: [Cell], flight: Flight) -> Int {
  cells.sum(cell => if flight.trail.carpet.pattern[cell] == :gold { 3 } else { 1 })
}

// Flies on by the game's own steps, until one stitch is left, and notes what happens.
fn what_happens(flight: Flight, par: Int) -> Forecast {
  var flights: List<Flight> = [flight]
  while flights.size <= 30 or flights[flights.size - 1].trail.carpet.loose.size < 512 {
    var next = copy flights[flights.size - 1]
    drift_a_yard(edit next)
    flights.push(next)
  }

  Forecast {
    sinks_in: flights.find_where(it => it.lift().strength < 190) else panic("one stitch sinks"),
    under_par_in: flights.find_where(it => it.lift().stitches < par) else panic("one is too few"),
    frayed: flights[10].trail.carpet.loose[flight.trail.carpet.loose.size..]
      .map(it => it.cell)
      .sorted(),
    cut: first_cut(flights[..=30]),
  }
}

fn first_cut(flights: [Flight]) -> Cut? {
  for yards in 1..flights.size {
    (before, after) = (flights[yards - 1], flights[yards])
    (had, kept) = (seat_piece(before.trail.carpet), seat_piece(after.trail.carpet))
    if kept.size > had.size - 8 or cut_off(after).size < cut_off(before).size + 8 { continue }
    stitches = cut_off(after).filter(cell => had.has(cell))
    takes_stronger_part = strength_of(stitches, after) > strength_of(kept, after)
    return Cut { yards, stitches, takes_stronger_part }
  }

  none
}

test "the forecast comes true, whatever threads are out and wherever he sits" (seed: u64) {
  var rng = random.new(seed)
  (flight, par) = (snagged(edit rng), Level.all[rng.below(6)].par)
  expect Forecast.of(flight.trail, flight.perch, par) == what_happens(flight, par)
}

test "so does the forecast after a snip, with or without a later spire" (seed: u64) {
  var rng = random.new(seed)
  var flight = snagged(edit rng)
  flight.snip()
  for _ in 0..rng.below(8) { drift_a_yard(edit flight) }
  if rng.chance(0.5) { start_run(edit flight, :nose, rng.below(19)) }
  drift_a_yard(edit flight)
  expect forecast(flight) == what_happens(flight, Level.palace_gate.par)
}
