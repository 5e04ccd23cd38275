import ./flight { start_run }
import ./helpers { cut_across, east, fly_until_out, stitch_at, with_run }
import ./run { gate_run, spire_run }

const snag = spire_run(:right, 18)

// The latest hole is numbered by how many stitches are out, which tells two readings' apart.
fn reading(connected: Int, cut_off: Int, runs: [Run], lanterns: Int = 0) -> Reading {
  in_threads = cell_count - connected - cut_off
  Reading {
    tally: Tally { connected, cut_off, in_threads },
    strength: connected,
    threads: Threads { count: runs.size, running: runs, is_snip_spent: false },
    latest_hole: Cell.of(in_threads),
    lanterns,
    is_over_terrace: false,
    cannot_level_out: false,
  }
}

test "plain unraveling is no headline, even of a piece that's been cut off" {
  (before, after) = (reading(400, 0, [gate_run]), reading(399, 0, [gate_run]))
  expect news_between(before, after) == [News.pulled(114)]
  expect news_between(after, before) == [News.woven(114)]
  expect news_between(before, before).is_empty()
  expect not news_between(reading(200, 90, []), reading(200, 80, [])).any(it => it.is_headline())
}

test "a cut is news, and so is its mending" {
  (joined, cut) = (reading(330, 0, [gate_run, snag]), reading(228, 100, [gate_run, snag]))
  expect news_between(joined, cut) == [News.cut(100), :pulled(185)]
  expect news_between(cut, joined) == [News.mended(100), :woven(185)]
}

test "a brush names its run, and comes before a lantern" {
  (clear, caught) = (reading(400, 0, [gate_run]), reading(399, 0, [gate_run, snag], lanterns: 1))
  expect news_between(clear, caught) == [News.brushed(snag), :lantern, :pulled(114)]
  expect news_between(caught, clear) == [News.freed, :woven(114)]
}

test "a leap to a piece that was cut off earlier isn't a mend" {
  // The gate's run whittles his two rows down to a scrap.
  var flown = cut_across(24, stitch_at(9, 25))
  while flown.lift().stitches <= 38 and flown.ending is none {
    before = Reading.of(flown)
    flown.advance(east)
    expect not news_between(before, Reading.of(flown)).any(news => news is :mended(_))
  }

  expect flown.lift().stitches == 24 * 19
}

test "a snip is news, and isn't told as an unhooking, then or when its thread is woven in" {
  var flown = with_run(:left, 6, 10)
  start_run(edit flown, :right, 18)
  caught = Reading.of(flown)
  flown.snip()
  snipped = Reading.of(flown)
  expect news_between(caught, snipped) == [News.snipped] and snipped.threads.count == 3

  fly_until_out(edit flown, 9)
  mended = Reading.of(flown)
  expect not news_between(snipped, mended).any(it => it.is_headline()) and mended.threads.count == 2

  // The next spire's brush and unhooking are told as ever.
  start_run(edit flown, :right, 18)
  expect news_between(mended, Reading.of(flown))[0] == :brushed(snag)
  expect news_between(Reading.of(flown), mended)[0] == :freed
}
