import ./pattern
import ./piece { lift_of }
import ./run { Edge, spire_run }

fn fresh(seat: Cell = 256) -> Trail { Trail(Carpet(pattern.medallion, seat), Vector {}) }

// Takes the carpet along a straight line, a tenth of a yard at a time.
fn fly(edit trail: Trail, from: (F64, F64), to: (F64, F64)) {
  (start, end) = (Vector { x: from.0, y: from.1 }, Vector { x: to.0, y: to.1 })
  steps = (start.distance_to(end) * 10.0).to_int_clamped(1, 100_000)
  for step in 1..=steps { trail.follow(start.toward(end, F64(step) / F64(steps))) }
}

test "once the slack is taken up, each yard takes a stitch" {
  var trail = fresh()
  fly(edit trail, (0.0, 0.0), (0.0, -3.9))
  expect trail.carpet.loose.is_empty()
  fly(edit trail, (0.0, -3.9), (0.0, -43.5))
  expect trail.yards() == 40 and trail.carpet.loose.size == 40
}

test "flying back beside the thread weaves it in, even round a corner" {
  var trail = fresh()
  fly(edit trail, (0.0, 0.0), (0.0, -30.0))
  fly(edit trail, (0.0, -30.0), (30.0, -30.0))
  fly(edit trail, (30.0, -28.0), (2.0, -28.0))
  fly(edit trail, (2.0, -28.0), (2.0, 0.0))
  expect trail == fresh()
}

test "coming home by another way only pulls out more" {
  var trail = fresh()
  fly(edit trail, (0.0, 0.0), (0.0, -30.0))
  fly(edit trail, (0.0, -30.0), (30.0, -30.0))
  fly(edit trail, (30.0, -30.0), (0.0, 0.0))
  expect trail.carpet.loose.size > 85
}

test "hovering where a yard was just paid out doesn't wind it in again" {
  var trail = fresh()
  fly(edit trail, (0.0, 0.0), (0.0, -10.05))
  before = copy trail
  trail.follow(Vector { y: -9.95 })
  expect trail == before
}

test "a spire's thread doubles the cost, until it's flown back to and comes free" {
  var trail = fresh()
  fly(edit trail, (0.0, 0.0), (0.0, -13.5))
  for _ in 0..2 { trail.catch_on(:spire(3), spire_run(:left, 190)) }
  fly(edit trail, (0.0, -13.5), (0.0, -23.5))
  expect trail.carpet.loose.count(stitch => stitch.thread == 0) == 20
  expect trail.carpet.loose.count(stitch => stitch.thread == 1) == 11

  fly(edit trail, (0.0, -23.5), (0.0, -13.5))
  expect trail.is_caught_on(:spire(3))
  fly(edit trail, (0.0, -13.5), (0.0, -12.5))
  expect not trail.is_caught_on(:spire(3)) and trail.carpet.loose.size == 9
}

test "each thread takes its own run's next stitch at each yard, and the gate's goes first" {
  var trail = fresh()
  fly(edit trail, (0.0, 0.0), (0.0, -4.5))
  trail.catch_on(:spire(0), spire_run(:right, 10 * 19 + 18))
  fly(edit trail, (0.0, -4.5), (0.0, -5.5))
  trail.catch_on(:spire(1), spire_run(:nose, 6))
  fly(edit trail, (0.0, -5.5), (0.0, -6.5))

  // These are each stitch's yard, thread, column and row.
  taken = trail.carpet.loose.map(it => (it.yard, it.thread, it.cell % 19, it.cell / 19))
  expect taken[..2] == [(1, 0, 0, 26), (1, 1, 18, 8)]
  expect taken[2..5] == [(2, 0, 1, 26), (2, 1, 18, 9), (2, 2, 4, 0)]
  expect taken[5..] == [(3, 0, 2, 26), (3, 1, 18, 10), (3, 2, 5, 0)]
}

// Ten yards are out. Spire 7 caught the carpet at the fourth, and spire 2 at the eighth.
fn caught_twice() -> Trail {
  var trail = fresh()
  fly(edit trail, (0.0, 0.0), (0.0, -7.5))
  trail.catch_on(:spire(7), spire_run(:left, 190))
  fly(edit trail, (0.0, -7.5), (0.0, -11.5))
  trail.catch_on(:spire(2), spire_run(:right, 208))
  fly(edit trail, (0.0, -11.5), (0.0, -13.5))
  trail
}

fn stitches_by_thread(trail: Trail) -> List<Int> {
  List.filled_by(trail.threads.size, number => trail.carpet.loose.count(it => it.thread == number))
}

test "a snip stops the latest spire's run and no other, and there's only one" {
  var trail = caught_twice()
  for _ in 0..2 { trail.snip() }
  expect trail.carpet == caught_twice().carpet and stitches_by_thread(trail) == [10, 7, 3]
  expect trail.is_caught_on(:spire(7)) and not trail.is_caught_on(:spire(2))

  trail.catch_on(:spire(5), spire_run(:nose, 9))
  expect not trail.can_snip()
  fly(edit trail, (0.0, -13.5), (0.0, -18.5))
  expect stitches_by_thread(trail) == [15, 12, 3, 6]
}

test "a snip passes over a spire that has been unhooked" {
  var trail = caught_twice()
  fly(edit trail, (0.0, -13.5), (0.0, -9.5))
  trail.snip()
  expect trail.snipped == some(:spire(7))
}

test "the gate's thread can't be snipped, and trying doesn't spend the snip" {
  var trail = caught_twice()
  fly(edit trail, (0.0, -13.5), (0.0, -5.5))
  before = copy trail
  trail.snip()
  expect trail == before and not trail.can_snip()
  trail.catch_on(:spire(7), spire_run(:left, 190))
  expect trail.can_snip()
}

test "a snipped thread is woven in by flying back, and flying out again doesn't take it" {
  var trail = caught_twice()
  trail.snip()
  fly(edit trail, (0.0, -13.5), (0.0, -20.5))
  fly(edit trail, (0.0, -20.5), (0.0, -12.5))
  expect stitches_by_thread(trail) == [9, 6, 2]
  fly(edit trail, (0.0, -12.5), (0.0, -23.5))
  expect stitches_by_thread(trail) == [20, 17, 2]
  fly(edit trail, (0.0, -23.5), (0.0, 0.0))
  expect trail.carpet == fresh().carpet
}

test "a snipped spire catches nothing more, even once its thread is all woven in" {
  var trail = caught_twice()
  trail.snip()
  fly(edit trail, (0.0, -13.5), (0.0, each(-13.5, -9.5)))
  before = copy trail
  trail.catch_on(:spire(2), spire_run(:nose, 9))
  expect trail == before and not trail.can_snip()
}

fn center_column(trail: Trail) -> F64 {
  lift = lift_of(trail.carpet)
  F64(lift.column_moment) / F64(lift.strength)
}

test "a run from the other edge restores the balance, at a price" {
  var lopsided = fresh()
  lopsided.catch_on(:spire(0), spire_run(:left, 5 * 19))
  var even = copy lopsided
  even.catch_on(:spire(1), spire_run(:right, 5 * 19 + 18))

  fly(edit lopsided, (0.0, 0.0), (0.0, -41.5))
  fly(edit even, (0.0, 0.0), (0.0, -41.5))
  expect center_column(lopsided) > 9.3 and lopsided.carpet.loose.size == 38 + 39
  expect center_column(even) == 9.0 and even.carpet.loose.size == 38 + 39 + 39
}

test "the rider scrambles ahead of the run, and is left with the last stitch" {
  var trail = fresh(seat: 500)
  fly(edit trail, (0.0, 0.0), (0.0, -41.5))
  expect trail.carpet.seat == 500 - 2 * 19
  fly(edit trail, (0.0, -41.5), (0.0, -600.0))
  expect trail.carpet.loose.size == 512
}

type Move = pay_out | wind_in | brush(Edge, Cell) | sit(Cell) | snip

test "whatever happens, the stitches are all there, and winding in restores the design" (
  moves: List<Move>,
) {
  var trail = fresh()
  trail.pay_out(Vector {})
  for index, move in moves {
    match move {
      :pay_out => for _ in 0..20 { trail.pay_out(Vector {}) }
      :wind_in => if trail.yards() > 1 { trail.wind_in() }
      :brush(edge, cell) => trail.catch_on(:spire(index), spire_run(edge, cell))
      :sit(cell) => trail.sit(cell)
      :snip => trail.snip()
    }

    expect trail.carpet.cells.count(dye => dye is none) == trail.carpet.loose.size
  }

  while trail.yards() > 0 { trail.wind_in() }
  expect trail.carpet.cells == fresh().carpet.cells and trail.threads.size == 1
}

// A trail whose carpet has any shape at all, for other files' tests.
pub fn with_holes(seat: Cell, holes: [Cell]) -> Trail {
  var trail = fresh(seat: seat)
  for cell in holes { trail.carpet.pull(cell, 0, 0) }
  trail
}
