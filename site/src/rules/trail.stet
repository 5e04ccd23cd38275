// The carpet together with the threads that trail from it.
//
// All the threads lie along the path that was flown, which is kept as knots a yard apart. Each yard
// takes one stitch into each thread. So flying back along the path meets the stitches in exactly
// the reverse of the order in which they left, even when several threads took them by turns.
//
// A snipped thread takes no more, but keeps its place and its stitches until they're woven in.
import ./carpet { Carpet, Loose }
import ./grid { Cell, cell_count, neighbors, touches }
import ./piece { seat_piece }
import ./run { Run, gate_run }
import ./vector { Vector }

// The last knot stays within this many yards of the carpet. That's also how closely a pilot has to
// keep to a thread to weave it in.
pub const slack = 4.0

// A yard is only wound in when there's this much to spare, or it would go in and out by turns.
const margin = 0.2

pub type Snag = gate | spire(index: Int)

// It joins the path at the knot numbered `first_yard`.
pub data Thread { snag: Snag, run: Run, first_yard: Int }

pub type Trail {
  pub readonly carpet: Carpet,
  pub readonly knots: List<Vector>,
  pub readonly threads: List<Thread>,
  // The spire that the one snip was spent on, even once its thread has been wound in.
  pub readonly snipped: Snag? = none,
}
  // The gate's thread never comes free, and nothing holds two.
  claim @threads.size > 0 and @threads[0] == Thread { snag: :gate, run: gate_run, first_yard: 0 }
  claim every later in 0..@threads.size {
    every earlier in 0..later { @threads[earlier].snag != @threads[later].snag }
  }
  claim every thread in @threads { 0 <= thread.first_yard < @knots.size }
  // Every stitch that's out of the carpet is on a yard of a thread that's still trailing.
  claim every stitch in @carpet.loose {
    0 <= stitch.thread < @threads.size
      and @threads[stitch.thread].first_yard <= stitch.yard < @knots.size
  }
  // Stitches and threads lie along the path in the order in which they came.
  claim every later in 0..@carpet.loose.size {
    every earlier in 0..later { @carpet.loose[earlier].yard <= @carpet.loose[later].yard }
  }
  claim every later in 0..@threads.size {
    every earlier in 0..later { @threads[earlier].first_yard <= @threads[later].first_yard }
  }
  // No method, even one that's added later, swaps the carpet or takes a stitch back out of turn.
  claim every method { @carpet.follows(old @carpet) }
  // The gate's thread is never snipped, and a snipped run never takes another stitch.
  claim @snipped != some(:gate)
  claim every method { @stays_snipped(old self) }

// Whether a snip that had been spent is still on the same spire, and that spire's thread has no
// stitch that it didn't have then.
pub spec fn Trail.stays_snipped(self, before: Trail) -> Bool {
  snag = before.snipped else return true
  @snipped == some(snag) and every at, stitch in @carpet.loose {
    if @threads.get(stitch.thread)?.snag == some(snag) {
      before.carpet.loose.get(at) == some(stitch)
        and before.threads.get(stitch.thread)?.snag == some(snag)
    }
  }
}

// Whether a run has to pass over this stitch: the rider is on it, and has nowhere to scramble to.
spec fn is_held_down(carpet: Carpet, cell: Cell) -> Bool {
  cell == carpet.seat
    and every other: Cell { not (touches(cell, other) and carpet.is_woven(other)) }
}

// Whether the loose stitch at this place in the order was the next one in `run` when it left. So it
// comes before those that have left since, and before those that are still in the carpet.
spec fn was_next_in(run: Run, carpet: Carpet, at: Int) -> Bool {
  require 0 <= at < carpet.loose.size

  rank = run.rank(carpet.loose[at].cell)
  (every later in at + 1..carpet.loose.size { rank <= run.rank(carpet.loose[later].cell) })
    and every cell: Cell {
      if carpet.is_woven(cell) and not is_held_down(carpet, cell) { rank <= run.rank(cell) }
    }
}

pub spec fn Trail.stitches_up_to(self, yard: Int) -> [Loose] {
  @carpet.loose.filter(stitch => stitch.yard <= yard)
}

pub spec fn Trail.threads_up_to(self, yard: Int) -> [Thread] {
  @threads.filter(thread => thread.first_yard <= yard)
}

// How many threads that haven't been snipped come before the one with this number.
spec fn running_before(threads: [Thread], snipped: Snag?, number: Int) -> Int {
  require 0 <= number <= threads.size

  threads[..number].count(thread => snipped != some(thread.snag))
}

// Whether what's out is `kept`, and then one stitch at the last yard for each thread from `first`
// on that hasn't been snipped, in turn, for as long as there's any but the seat left to take.
pub spec fn Trail.has_dealt(self, kept: [Loose], first: Int) -> Bool {
  loose = @carpet.loose
  if not (0 <= first <= @threads.size) { return false }
  passed = running_before(@threads, @snipped, first)
  owed = running_before(@threads, @snipped, @threads.size) - passed
  loose.starts_with(kept)
    and loose.size == min(kept.size + owed, cell_count - 1)
    and every at in kept.size..loose.size {
      first <= loose[at].thread < @threads.size
        and @is_running(@threads[loose[at].thread])
        and running_before(@threads, @snipped, loose[at].thread) - passed == at - kept.size
        and loose[at].yard == @yards()
    }
}

// Until there's a snip, that passes over no thread.
pub proof fn every_thread_runs_until_a_snip(trail: Trail, kept: [Loose], first: Int) {
  require trail.snipped is none and trail.has_dealt(kept, first)

  spec loose = trail.carpet.loose
  claim loose.size == min(kept.size + trail.threads.size - first, cell_count - 1)
  claim every at in kept.size..loose.size { loose[at].thread == first + at - kept.size }
}

pub spec fn Trail.is_same_but_for_seat(self, before: Trail) -> Bool {
  identical(@knots, before.knots)
    and @threads == before.threads
    and @snipped == before.snipped
    and @carpet.loose == before.carpet.loose
    and @carpet.cells == before.carpet.cells
}

pub fn Trail.new(take carpet: Carpet, gate: Vector) -> Trail {
  require carpet.loose.is_empty()
  claim identical(result.carpet, carpet) and result.yards() == 0 and result.threads.size == 1
  claim result.snipped is none

  Trail { carpet, knots: [gate], threads: [Thread { snag: :gate, run: gate_run, first_yard: 0 }] }
}

pub fn Trail.yards(self) -> Int { @knots.size - 1 }
pub fn Trail.last_knot(self) -> Vector { @knots[@yards()] }
pub fn Trail.is_running(self, thread: Thread) -> Bool { @snipped != some(thread.snag) }
pub fn Trail.can_snip(self) -> Bool { @snipped is none and @threads.size > 1 }

// Whether it holds a thread that's running. A snipped spire has lost its hold.
pub fn Trail.is_caught_on(self, snag: Snag) -> Bool {
  @threads.any(thread => thread.snag == snag and @is_running(thread))
}

// A spire holds only one thread, and none once it's been snipped.
pub fn Trail.can_start_run(self, snag: Snag) -> Bool {
  claim result == not (@is_caught_on(snag) or @snipped == some(snag))

  @snipped != some(snag) and @threads.all(thread => thread.snag != snag)
}

// Stops the run of the spire that caught the carpet last, of those that hold a thread.
pub fn Trail.snip(edit self) {
  claim identical(self, Trail { ..old self, snipped: @snipped })
  claim if old @snipped is none and (old @threads).any(thread => thread.snag != :gate) {
    @snipped == @threads.last()?.snag and every thread in @threads {
      @is_caught_on(thread.snag) == (@snipped != some(thread.snag))
    }
  } else {
    identical(self, old self)
  }

  if @can_snip() { @snipped = @threads[@threads.size - 1].snag }
}

pub fn Trail.sit(edit self, cell: Cell) {
  claim @is_same_but_for_seat(old self)
  claim @carpet.seat == if @carpet.is_woven(cell) { cell } else { old @carpet.seat }

  @carpet.sit(cell)
}

// Pays out a yard or winds one in, if a carpet at `position` calls for it.
pub fn Trail.follow(edit self, position: Vector) {
  spec before = old self
  claim match @yards() - before.yards() {
    1 => @has_paid_out(before)
    -1 => @has_wound_in(before)
    else => identical(self, before)
  }

  claim if @yards() < before.yards() {
    @carpet.loose == before.stitches_up_to(@yards()) and @threads == before.threads_up_to(@yards())
  }

  // Flying back beside the thread winds it in, and any other flying past the slack pays it out.
  spec is_back =
    before.yards() > 0 and before.knots[before.yards() - 1].distance_to(position) < slack - margin
  spec is_past_slack = before.last_knot().distance_to(position) > slack
  claim @yards() - before.yards() == if is_back { -1 } else if is_past_slack { 1 } else { 0 }

  last = @last_knot()
  if @yards() > 0 and @knots[@yards() - 1].distance_to(position) < slack - margin {
    @wind_in()
  } else if last.distance_to(position) > slack {
    @pay_out(last + (position - last).unit())
  }
}

// A new yard gives each running thread the next stitch of its own run.
spec fn Trail.has_paid_out(self, before: Trail) -> Bool {
  @yards() == before.yards() + 1
    and @threads == before.threads
    and @snipped == before.snipped
    and @has_dealt(before.carpet.loose, 0)
    and every at in before.carpet.loose.size..@carpet.loose.size {
      was_next_in(@threads[@carpet.loose[at].thread].run, @carpet, at)
    }
}

pub fn Trail.pay_out(edit self, knot: Vector) {
  claim @has_paid_out(old self) and identical(@knots, old @knots + [knot])

  // However many runs he scrambles from, he stays on the cloth that was his.
  claim seat_piece(old @carpet).has(@carpet.seat)

  spec kept = @carpet.loose.size
  @knots.push(knot)
  for number, thread in @threads {
    invariant @carpet.loose.size
      == min(kept + running_before(@threads, @snipped, number), cell_count - 1)

    // He only scrambles to cloth beside him, which was there before the yard too.
    invariant seat_piece(old @carpet).has(@carpet.seat)
    invariant every cell: Cell {
      if @carpet.is_woven(cell) { (old @carpet).is_woven(cell) }
    }

    // The running threads so far have one stitch each, in turn, and it's still the first in their
    // runs.
    invariant every at in kept..@carpet.loose.size {
      taker = @carpet.loose[at].thread
      0 <= taker < number
        and @is_running(@threads[taker])
        and running_before(@threads, @snipped, taker) == at - kept
        and @carpet.loose[at].yard == @knots.size - 1
    }

    invariant every at in kept..@carpet.loose.size {
      was_next_in(@threads[@carpet.loose[at].thread].run, @carpet, at)
    }

    if @is_running(thread) { unravel(edit @carpet, thread.run, number, @knots.size - 1) }
  }
}

// The last yard's stitches come back and no others, and a thread that began there comes free.
spec fn Trail.has_wound_in(self, before: Trail) -> Bool {
  yard = before.yards()
  @yards() == yard - 1
    and before.carpet.loose.starts_with(@carpet.loose)
    and before.carpet.loose[@carpet.loose.size..].all(stitch => stitch.yard == yard)
    and before.threads.starts_with(@threads)
    and before.threads[@threads.size..].all(thread => thread.first_yard == yard)
    and @carpet.seat == before.carpet.seat
    and @snipped == before.snipped
}

fn Trail.wind_in(edit self) {
  require @yards() > 0
  claim @has_wound_in(old self) and identical(@knots, (old @knots)[..@knots.size])

  last = @yards()
  while @carpet.loose.last() is some(stitch) and stitch.yard == last { @carpet.weave_back() }
  while @threads.last() is some(thread) and thread.first_yard == last { _ = @threads.pop() }
  @knots.truncate(last)
}

// Starts a new thread, if this spire can. That takes its first stitch at once.
pub fn Trail.catch_on(edit self, snag: Snag, run: Run) {
  claim @is_caught_on(snag) == (@snipped != some(snag))
  claim identical(@knots, old @knots) and @snipped == old @snipped
  claim if old @can_start_run(snag) {
    @threads == old @threads + [Thread { snag, run, first_yard: @yards() }]
  } else {
    @threads == old @threads and @carpet == old @carpet
  }

  claim @has_dealt(old @carpet.loose, old @threads.size)
  claim every at in old @carpet.loose.size..@carpet.loose.size { was_next_in(run, @carpet, at) }

  // That stitch is at the place that was brushed, unless all that's there is the rider's own.
  claim if old @carpet.is_woven(run.start) and not is_held_down(@carpet, run.start) {
    every at in old @carpet.loose.size..@carpet.loose.size {
      run.is_by_start(@carpet.loose[at].cell)
    }
  }

  if not @can_start_run(snag) { return }
  yard = @yards()
  @threads.push(Thread { snag, run, first_yard: yard })
  unravel(edit @carpet, run, @threads.size - 1, yard)
}

fn unravel(edit carpet: Carpet, run: Run, thread: Int, yard: Int) {
  spec at = old carpet.loose.size
  claim carpet.loose.size == min(at + 1, cell_count - 1)
  claim carpet.loose.starts_with(old carpet.loose) and carpet.pattern == old carpet.pattern
  claim carpet.seat == old carpet.seat or touches(old carpet.seat, carpet.seat)
  claim if carpet.loose.get(at) is some(stitch) {
    stitch.thread == thread
      and stitch.yard == yard
      and carpet.cells == (old carpet.cells).with_item_at(stitch.cell, none)
      and was_next_in(run, carpet, at)
  } else {
    identical(carpet, old carpet)
  }

  step_aside(edit carpet, run)

  // A run has no next stitch just when the seat is the only one left.
  prove if run.next(carpet) is some(cell) {
    rest = carpet.cells.with_item_at(cell, none)
    rest[carpet.seat] is not none and rest.count(dye => dye is not none) >= 1
  }

  prove (run.next(carpet) is none) == (carpet.cells.count(dye => dye is not none) == 1)
  if run.next(carpet) is some(cell) { carpet.pull(cell, thread, yard) }
}

// A rider who's next in a run's way scrambles to the stitch beside him that will last longest.
fn step_aside(edit carpet: Carpet, run: Run) {
  spec from = old carpet.seat
  claim carpet.cells == old carpet.cells and carpet.loose == old carpet.loose
  claim carpet.pattern == old carpet.pattern

  // He moves only when he has to, and then by just one stitch.
  claim carpet.seat == from
    or (touches(from, carpet.seat) and every cell: Cell {
      if carpet.is_woven(cell) { run.rank(from) <= run.rank(cell) }
    })

  // The run then passes over him only if he had nowhere to go.
  claim is_held_down(carpet, carpet.seat) or any cell: Cell {
    cell != carpet.seat and carpet.is_woven(cell) and run.rank(cell) <= run.rank(carpet.seat)
  }

  next = run.next(carpet) else return
  if run.rank(next) < run.rank(carpet.seat) { return }
  refuges = neighbors(carpet.seat).filter(cell => carpet.is_woven(cell))
  if refuges.max_by(cell => run.rank(cell)) is some(refuge) { carpet.sit(refuge) }
}
