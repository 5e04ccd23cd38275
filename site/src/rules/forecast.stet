// What would happen if yard after yard were paid out from now, with no new spire brushed, and the
// rider left to scramble and leap by himself.
import ./balance { rider_weight }
import ./flight { Perch, leap_off_scrap, smallest_piece }
import ./footing { Footing }
import ./grid { Cell, cell_count }
import ./news { Tally, is_cut }
import ./trail { Trail }

const frayed_yards = 10
const warning_yards = 30

// The counts are in yards, where 1 is the next to be paid out, and 0 means that it's already so.
pub data Forecast {
  sinks_in: Int,
  under_par_in: Int,
  // The stitches that the next few yards will take.
  frayed: List<Cell>,
  // The first cut, if it's near enough for a warning.
  cut: Cut?,
}

// `stitches` are those that it will cut off from him.
pub data Cut { yards: Int, stitches: List<Cell>, takes_stronger_part: Bool }

pub fn Forecast.of(trail: Trail, perch: Perch, par: Int) -> Forecast {
  // He's always left the stitch that he sits on.
  require par > 1

  var future = Future { trail, perch, footing: Footing.of(trail.carpet) }
  var sinks_in: Int? = none, under_par_in: Int? = none, cut: Cut? = none
  var yards = 0
  loop {
    if sinks_in is none and future.footing.strength < rider_weight { sinks_in = yards }
    if under_par_in is none and future.footing.stitches < par { under_par_in = yards }
    if yards >= warning_yards and sinks_in is some(sinking) and under_par_in is some(under_par) {
      frayed = future.taken_between(trail.yards(), trail.yards() + frayed_yards)
      return Forecast { sinks_in: sinking, under_par_in: under_par, frayed, cut }
    }

    yards += 1
    if cut is none and yards <= warning_yards {
      cut = future.pay_out_watching_for_cut(yards)
    } else {
      future.pay_out()
    }
  }
}

// A copy of the trail, some yards on. The flight's own rules move its stitches and its rider.
type Future { trail: Trail, perch: Perch, footing: Footing }

fn Future.tally(self) -> Tally {
  (connected, in_threads) = (@footing.stitches, @trail.carpet.loose.size)
  Tally { connected, cut_off: cell_count - connected - in_threads, in_threads }
}

// The stitches that left after one yard, up to and including another.
fn Future.taken_between(self, after: Int, last: Int) -> List<Cell> {
  @trail.carpet.loose.filter(stitch => after < stitch.yard <= last).map(it => it.cell)
}

fn Future.pay_out_watching_for_cut(edit self, yards: Int) -> Cut? {
  (tally, footing) = (@tally(), copy @footing)
  @pay_out()
  if not is_cut(tally, @tally()) { return none }
  carpet = @trail.carpet
  stitches = footing.without(@footing).filter(cell => carpet.is_woven(cell))
  strength = stitches.sum(cell => carpet.pattern[cell].lift)
  Cut { yards, stitches, takes_stronger_part: strength > @footing.strength }
}

fn Future.pay_out(edit self) {
  (already_out, had) = (@trail.carpet.loose.size, @footing.stitches)
  @trail.pay_out(@trail.last_knot())
  var is_whole = true
  for stitch in @trail.carpet.loose[already_out..] {
    if not @footing.lose(stitch.cell) { is_whole = false }
  }

  if not is_whole { @footing = Footing.of(@trail.carpet) }

  // If he was on a scrap already, he had nowhere to leap to, and no piece has grown since.
  if @footing.stitches < smallest_piece <= had {
    leap_off_scrap(edit @trail, @perch)
    @footing = Footing.of(@trail.carpet)
  }
}
