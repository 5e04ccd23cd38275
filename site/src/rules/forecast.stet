// What would happen if yard after yard were paid out from now, with no new spire brushed, and the
// rider left to scramble and leap by himself.
import ./balance { Perch, rider_weight }
import ./carpet { Carpet }
import ./footing { Footing, lifts_as_the_piece, piece_is_one }
import ./grid { Cell, cell_count, cells_where, has_no_repeats }
import ./leap { leap_off_scrap, smallest_piece }
import ./news { Tally, is_cut, tally_of }
import ./piece { lift_of, seat_piece }
import ./trail { Trail }

part proofs/forecast

const frayed_yards = 10
const warning_yards = 30

// The counts are in yards, where 1 is the next to be paid out, and 0 means that it's already so.
pub data Forecast {
  sinks_in: Int,
  under_par_in: Int,
  // The stitches that the next few yards will take.
  frayed: List<Cell>,
  // The first cut, if it's near enough for a warning.
  cut: Cut?,
}

// `stitches` are those that it will cut off from him.
pub data Cut { yards: Int, stitches: List<Cell>, takes_stronger_part: Bool }

pub fn Forecast.of(trail: Trail, perch: Perch, par: Int) -> Forecast {
  // He's always left the stitch that he sits on.
  require par > 1

  // Each count is the first yard that does it.
  claim result.sinks_in >= 0 and every yard in 0..=result.sinks_in {
    (lift_of(carpet_in(trail, perch, yard)).strength < rider_weight) == (yard == result.sinks_in)
  }

  claim result.under_par_in >= 0 and every yard in 0..=result.under_par_in {
    (lift_of(carpet_in(trail, perch, yard)).stitches < par) == (yard == result.under_par_in)
  }

  claim are_taken_between(result.frayed, trail.carpet, carpet_in(trail, perch, 10))
  claim is_first_cut(result.cut, trail, perch, 30)

  var future = Future { trail, perch, footing: Footing.of(trail.carpet) }
  var sinks_in: Int? = none, under_par_in: Int? = none, cut: Cut? = none
  var frayed = List<Cell>(), yards = 0
  loop {
    invariant identical(future.trail, yards_on(trail, perch, yards))
    invariant is_first(sinks_in, yards, yard => {
      lift_of(carpet_in(trail, perch, yard)).strength < rider_weight
    })

    invariant is_first(under_par_in, yards, yard => {
      lift_of(carpet_in(trail, perch, yard)).stitches < par
    })

    invariant yards <= 10 or are_taken_between(frayed, trail.carpet, carpet_in(trail, perch, 10))
    invariant is_first_cut(cut, trail, perch, min(yards, 30))

    proof lifts_as_the_piece(future.footing, future.trail.carpet)
    if sinks_in is none and future.footing.strength < rider_weight { sinks_in = yards }
    if under_par_in is none and future.footing.stitches < par { under_par_in = yards }
    if yards == frayed_yards {
      frayed =
        cells_where(cell => trail.carpet.is_woven(cell) and not future.trail.carpet.is_woven(cell))
    }

    if yards >= warning_yards and sinks_in is some(sinking) and under_par_in is some(under_par) {
      return Forecast { sinks_in: sinking, under_par_in: under_par, frayed, cut }
    }

    yards += 1
    if cut is none and yards <= warning_yards {
      cut = future.pay_out_watching_for_cut(yards)
    } else {
      future.pay_out()
    }
  }
}

// A copy of the trail, some yards on. The flight's own rules move its stitches and its rider.
type Future { trail: Trail, perch: Perch, footing: Footing }
  claim @footing.is_of(@trail.carpet)

fn Future.tally(self) -> Tally {
  claim result == tally_of(@trail.carpet)

  proof lifts_as_the_piece(@footing, @trail.carpet)
  (connected, in_threads) = (@footing.stitches, @trail.carpet.loose.size)
  Tally { connected, cut_off: cell_count - connected - in_threads, in_threads }
}

fn Future.pay_out_watching_for_cut(edit self, yards: Int) -> Cut? {
  claim is_one_yard_on(@trail, old @trail, @perch) and identical(@perch, old @perch)
  claim if result is some(cut) {
    cut.yards == yards and cut.is_between(old @trail.carpet, @trail.carpet)
  } else {
    not cuts(old @trail.carpet, @trail.carpet)
  }

  (tally, footing) = (@tally(), copy @footing)
  @pay_out()
  if not is_cut(tally, @tally()) { return none }
  proof lifts_as_the_piece(@footing, @trail.carpet)
  carpet = @trail.carpet
  stitches =
    cells_where(cell => footing.has(cell) and carpet.is_woven(cell) and not @footing.has(cell))
  strength = stitches.sum(cell => carpet.pattern[cell].lift)
  Cut { yards, stitches, takes_stronger_part: strength > @footing.strength }
}

fn Future.pay_out(edit self) {
  claim is_one_yard_on(@trail, old @trail, @perch) and identical(@perch, old @perch)

  proof lifts_as_the_piece(@footing, @trail.carpet)
  proof piece_is_one(@footing, @trail.carpet)
  (already_out, had) = (@trail.carpet.loose.size, @footing.stitches)
  @trail.pay_out(@trail.last_knot())
  @footing.catch_up(@trail.carpet, @trail.carpet.loose[already_out..])
  proof lifts_as_the_piece(@footing, @trail.carpet)

  // If he was on a scrap already, he had nowhere to leap to, and no piece has grown since.
  if @footing.stitches < smallest_piece <= had {
    leap_off_scrap(edit @trail, @perch)
    @footing = Footing.of(@trail.carpet)
  }
}
