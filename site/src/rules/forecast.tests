import random
import ./flight { drift_a_yard, fly_until_out, open_sky, seat_at, snagged, start_run, with_run }
import ./grid { Cell }
import ./level { Level }
import ./piece

// The ticket's cases are on the first carpet. They count rows and columns from 1.
fn forecast(flight: Flight) -> Forecast { Forecast.of(flight, Level.palace_gate.par) }
fn stitch(row: Int, column: Int) -> Cell { (row - 1) * 19 + column - 1 }

fn counts(flight: Flight) -> (Int, Int) {
  (forecast(flight).sinks_in, forecast(flight).under_par_in)
}

test "at takeoff, he sinks in 346 yards and is under par in 129" {
  expect counts(Level.palace_gate.take_off()) == (346, 129)
}

test "the counts fall as yards go out, and rise as they come in" {
  var flight = open_sky()
  fly_until_out(edit flight, 40)
  expect counts(flight) == (306, 89)
  fly_until_out(edit flight, 20)
  expect counts(flight) == (326, 109)
}

test "a run from the left edge sinks him on the yard that cuts the carpet" {
  var flight = with_run(:left, 7, 59)
  expect flight.trail.carpet.seat == stitch(1, 10) and counts(flight) == (31, 5)
  for (yards, expected) in [
    (60, (30, 4)), (63, (27, 1)), (64, (26, 0)), (89, (1, 0)), (90, (0, 0)),
  ] {
    fly_until_out(edit flight, yards)
    expect counts(flight) == expected
  }
}

test "sitting across the gap gives him 52 more yards" {
  var flight = with_run(:left, 7, 60)
  seat_at(edit flight, stitch(12, 10))
  expect counts(flight) == (82, 4)
}

test "a yard that leaves him on a scrap is judged after his leap" {
  expect forecast(with_run(:left, 4, 60)).sinks_in == 115
}

test "a second spire changes the forecast at once" {
  var flight = with_run(:left, 7, 40)
  expect counts(flight) == (50, 24)
  start_run(edit flight, :right, stitch(7, 19))
  expect counts(flight) == (25, 16)
}

// Flies on by the game's own steps, until one stitch is left, and notes what happens.
fn what_happens(take flight: Flight, par: Int) -> Forecast {
  var lifts: List<piece.Lift> = [flight.lift()]
  while flight.trail.carpet.loose.size < 512 {
    drift_a_yard(edit flight)
    lifts.push(flight.lift())
  }

  Forecast {
    sinks_in: lifts.find_where(lift => lift.strength < 190) else panic("one stitch can't lift him"),
    under_par_in: lifts.find_where(lift => lift.stitches < par) else panic("one is under par"),
  }
}

test "the forecast comes true, whatever threads are out and wherever he sits" (seed: u64) {
  var rng = random.new(seed)
  (flight, par) = (snagged(edit rng), Level.all[rng.below(6)].par)
  expect Forecast.of(flight, par) == what_happens(flight, par)
}
