// What the instruments say about a flight, and what's worth telling the player when that changes.
import ./balance { rider_weight }
import ./carpet { Carpet }
import ./flight { Flight }
import ./grid { Cell, cell_count }
import ./piece { lift_of }
import ./run { Run }
import ./trail { Trail }

// Where the stitches are.
pub data Tally { connected: Int, cut_off: Int, in_threads: Int }

pub fn tally_of(carpet: Carpet) -> Tally {
  claim result.connected == lift_of(carpet).stitches and result.in_threads == carpet.loose.size
  claim result.connected + result.cut_off == carpet.cells.count(dye => dye is not none)
  claim result.connected + result.cut_off + result.in_threads == cell_count
  claim result.cut_off >= 0

  connected = lift_of(carpet).stitches
  woven = carpet.cells.count(dye => dye is not none)
  Tally { connected, cut_off: woven - connected, in_threads: carpet.loose.size }
}

pub data Threads {
  // All that trail behind the carpet. A snipped one counts until it's all woven in.
  count: Int,
  // The runs of those that are still taking stitches, with the gate's first.
  running: List<Run>,
  // This stays true once the snipped thread has gone.
  is_snip_spent: Bool,
}

fn Threads.of(trail: Trail) -> Threads {
  Threads {
    count: trail.threads.size,
    running: trail.threads.filter_map(thread => {
      if trail.is_running(thread) { thread.run } else { none }
    }),
    is_snip_spent: trail.snipped is not none,
  }
}

pub data Reading {
  tally: Tally,
  strength: Int,
  threads: Threads,
  latest_hole: Cell?,
  lanterns: Int,
  is_over_terrace: Bool,
  cannot_level_out: Bool,
}

pub fn Reading.of(flight: Flight) -> Reading {
  claim result.tally == tally_of(flight.trail.carpet)
  claim result.strength == lift_of(flight.trail.carpet).strength
  claim result.threads.count == flight.trail.threads.size
    and result.lanterns == flight.lanterns_held()
  claim result.threads.running.size
    == flight.trail.threads.count(thread => flight.trail.is_running(thread))
  claim result.threads.is_snip_spent == (flight.trail.snipped is not none)

  Reading {
    tally: tally_of(flight.trail.carpet),
    strength: flight.lift().strength,
    threads: Threads.of(flight.trail),
    latest_hole: flight.trail.carpet.loose.last()?.cell,
    lanterns: flight.lanterns_held(),
    is_over_terrace: flight.is_over_terrace(),
    cannot_level_out: flight.cannot_level_out,
  }
}

pub fn Reading.is_sinking(self) -> Bool { @strength < rider_weight }

pub type News =
  | cut(stitches: Int)
  | mended(stitches: Int)
  | brushed(Run)
  | freed
  | snipped
  | lantern
  | pulled(Cell)
  | woven(Cell)

// Stitches come and go all the time, so they get a sound but no words.
pub fn News.is_headline(self) -> Bool { self is not :pulled(_) | :woven(_) }

// A stitch or two is cut off at a frayed edge all the time, which isn't news.
const notable_stitches = 8

pub fn is_cut(before: Tally, after: Tally) -> Bool {
  min(before.connected - after.connected, after.cut_off - before.cut_off) >= notable_stitches
}

// The most important comes first.
pub fn news_between(before: Reading, after: Reading) -> List<News> {
  // Nothing is told that didn't happen.
  claim every item in result {
    match item {
      :mended(_) | :woven(_) => after.tally.in_threads < before.tally.in_threads
      :pulled(_) => after.tally.in_threads > before.tally.in_threads
      :cut(_) => after.tally.connected < before.tally.connected
      :brushed(_) => after.threads.running.size > before.threads.running.size
      :freed => after.threads.running.size < before.threads.running.size
      :snipped => after.threads.is_snip_spent and not before.threads.is_snip_spent
      :lantern => after.lanterns > before.lanterns
    }
  }

  var news = List<News>()
  pulled = after.tally.in_threads - before.tally.in_threads
  lost = before.tally.connected - after.tally.connected
  newly_cut = after.tally.cut_off - before.tally.cut_off
  if is_cut(before.tally, after.tally) { news.push(:cut(newly_cut)) }

  // A leap from a scrap gives him a larger piece too, but with nothing woven in.
  if pulled < 0 and min(-lost, -newly_cut) >= notable_stitches { news.push(:mended(-newly_cut)) }

  if news_of_threads(before.threads, after.threads) is some(item) { news.push(item) }
  if after.lanterns > before.lanterns { news.push(:lantern) }

  if pulled > 0 and after.latest_hole is some(cell) { news.push(:pulled(cell)) }
  if pulled < 0 and before.latest_hole is some(cell) { news.push(:woven(cell)) }
  news
}

// A snip stops a run just as unhooking a spire does, so it's looked for first. The rest goes by the
// threads that are running, so there's no news when a snipped one is woven in.
fn news_of_threads(before: Threads, after: Threads) -> News? {
  if after.is_snip_spent and not before.is_snip_spent { return :snipped }
  if after.running.size < before.running.size { return :freed }
  if after.running.size > before.running.size { return :brushed(try after.running.last()) }
  none
}
