// What would happen if yard after yard were paid out from now, with no new spire brushed, and the
// rider left to scramble and leap by himself.
import ./balance { rider_weight }
import ./flight { Flight, smallest_piece }
import ./footing { Footing }

// The counts are in yards, where 1 is the next to be paid out, and 0 means that it's already so.
pub data Forecast { sinks_in: Int, under_par_in: Int }

pub fn Forecast.of(flight: Flight, par: Int) -> Forecast {
  // He's always left the stitch that he sits on.
  require par > 1

  var future = Future { flight, footing: Footing.of(flight.trail.carpet) }
  var sinks_in: Int? = none, under_par_in: Int? = none
  var yards = 0
  loop {
    if sinks_in is none and future.footing.strength < rider_weight { sinks_in = yards }
    if under_par_in is none and future.footing.stitches < par { under_par_in = yards }
    if sinks_in is some(sinking) and under_par_in is some(under_par) {
      return Forecast { sinks_in: sinking, under_par_in: under_par }
    }

    future.pay_out()
    yards += 1
  }
}

// A copy of the flight, some yards on. Its own rules move the stitches and the rider.
type Future { flight: Flight, footing: Footing }

fn Future.pay_out(edit self) {
  (already_out, had) = (@flight.trail.carpet.loose.size, @footing.stitches)
  @flight.pay_out_in_place()
  var is_whole = true
  for stitch in @flight.trail.carpet.loose[already_out..] {
    if not @footing.lose(stitch.cell, stitch.dye.lift) { is_whole = false }
  }

  if not is_whole { @footing = Footing.of(@flight.trail.carpet) }

  // If he was on a scrap already, he had nowhere to leap to, and no piece has grown since.
  if @footing.stitches < smallest_piece <= had {
    @flight.leap_if_on_scrap()
    @footing = Footing.of(@flight.trail.carpet)
  }
}
