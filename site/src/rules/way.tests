// How the rider walks: round a gap, as near as he can get, and never off his piece.
import random
import ./balance { lean, level_zone }
import ./flight { Flight, Steering, seat_at, usual_stride, walk, with_perch }
import ./grid { all_cells }
import ./helpers {
  distance_to_stitch, east, fly, north, open_sky, place_on_piece, pointing_at, ring_of, south,
  spot_in, steps_from_seat, stitch_at, tattered, with_holes, with_run, without,
}
import ./run { Edge }

fn Flight.is_on_ring(self) -> Bool { @rider().distance_to(ring_of(self)) < 0.001 }

// Steers for three seconds, and lists the columns in which he was as he passed row 6.
fn Flight.walk_past_row_six(edit self, steer: fn(Flight) -> Steering) -> List<Int> {
  var passed = List<Int>()
  for _ in 0..180 {
    @advance(steer(self))
    if row_of(@trail.carpet.seat) == 6 { passed.push(column_of(@trail.carpet.seat)) }
  }

  passed
}

test "leveling out goes round the right end of a gap from the left edge" {
  var flight = with_run(:left, 6, 50)
  passed = flight.walk_past_row_six(_ => Steering.level_out)
  expect flight.is_on_ring() and flight.velocity.length() < 0.5 and flight.trail.yards() <= 65
  expect not passed.is_empty() and passed.all(column => column > 9)
}

test "leveling out goes round the left end of a gap from the right edge" {
  var flight = with_run(:right, 6, 60)
  passed = flight.walk_past_row_six(_ => Steering.level_out)
  expect flight.is_on_ring() and flight.trail.yards() <= 75
  expect not passed.is_empty() and passed.all(column => column < 9)
}

test "pointing south takes him round the end of a gap, and the carpet flies back" {
  edge = each(Edge.left, Edge.right)
  var flight = with_run(edge, 6, 50)
  passed = flight.walk_past_row_six(now => pointing_at(now, Vector { y: 200.0 }))
  expect flight.velocity.y > 8.0 and flight.trail.yards() <= 45
  expect not passed.is_empty()
  expect passed.all(column => if edge == :left { column > 9 } else { column < 9 })
}

test "a key stops him at a gap, though cloth leads round it" {
  var flight = with_run(each(Edge.left, Edge.right), 6, 50)
  fly(edit flight, south, 3.0)
  expect flight.trail.carpet.seat == stitch_at(9, 3) and flight.velocity.y < 0.0
  expect not flight.cannot_level_out
}

test "a key ends the walk round a gap, and he sits still once it's let go" {
  var flight = with_run(:left, 6, 50)
  fly(edit flight, :level_out, 0.2)
  turned = flight.rider()
  fly(edit flight, :shuffle(Vector { x: -1.0 }), 0.05)
  fly(edit flight, :sit_still, 1.0)
  expect flight.rider().distance_to(turned - Vector { x: 1.0 }) < 1e-9
}

test "after a cut, he levels out on his own piece, and never sets foot on the larger one" {
  var flight = with_run(:left, 6, 50)
  while flight.lift().stitches > 200 { flight.advance(north) }
  for _ in 0..120 {
    flight.advance(:level_out)
    expect row_of(flight.trail.carpet.seat) < 4
  }

  expect flight.lift().stitches == 4 * 19 and flight.is_on_ring()
}

test "with the ring over a gap, he goes to its nearer side, and the carpet creeps on" {
  // The gap takes rows 10 to 14, and the ring is over row 11.
  var flight = with_run(:left, 12, 60)
  expect (ring_of(flight).y - spot_of(stitch_at(0, 11)).y).abs() < 0.5
  fly(edit flight, :level_out, 0.5)
  for _ in 0..300 {
    flight.advance(:level_out)
    expect row_of(flight.trail.carpet.seat) == 9 and flight.velocity.y < 0.0
  }

  // The edge of row 9 is 1.4 stitches from the ring, which is an eighth of a full lean.
  expect flight.rider().distance_to(Vector { x: ring_of(flight).x, y: -3.5 }) < 0.1
  expect flight.velocity.length().is_near(8.5 / 8.0, 0.1)
}

test "he can't level out from when he gets to the gap's side until the carpet is level" {
  var flight = with_run(:left, 13, 50)
  while flight.rider().y < -2.6 {
    expect not flight.cannot_level_out
    flight.advance(:level_out)
  }

  // The ring comes toward him as the tail unravels.
  flight.advance(:level_out)
  while lean(flight.lift(), flight.rider()) != Vector {} and flight.ending is none {
    expect flight.cannot_level_out
    flight.advance(:level_out)
  }

  flight.advance(:level_out)
  expect flight.ending is none and not flight.cannot_level_out
}

test "he can level out again once a cut puts the ring on his own piece" {
  var flight = with_run(:left, 12, 60)
  fly(edit flight, :level_out, 0.5)
  while flight.lift().stitches > 200 {
    expect flight.cannot_level_out
    flight.advance(:level_out)
  }

  flight.advance(:level_out)
  expect not flight.cannot_level_out
}

test "any steering ends the finding that he can't level out" {
  var flight = with_run(:left, 12, 60)
  fly(edit flight, :level_out, 2.0)
  expect flight.cannot_level_out
  flight.advance(each(south, Steering.sit_still, Steering.head_for(flight.rider())))
  expect not flight.cannot_level_out
}

test "he still can't level out while he follows the ring to the gap's other side" {
  slit = all_cells.filter(cell => 12 <= row_of(cell) <= 14 and column_of(cell) < 16)
  var flight = with_holes(0, slit)
  for _ in 0..120 {
    walk(edit flight, :level_out, Vector { y: -0.1 }, usual_stride)
  }

  for _ in 0..120 {
    walk(edit flight, :level_out, Vector { y: 0.1 }, usual_stride)
    expect flight.cannot_level_out
  }

  expect row_of(flight.trail.carpet.seat) == 15
}

// Level out's goal is the ring. For any other steering the ring is far away, and mustn't matter.
fn ring_for(steering: Steering, goal: Vector) -> Vector {
  if steering is :level_out { goal } else { Vector { x: 100.0 } }
}

// He has to keep to the straight line, at full pace all the way.
fn Flight.expect_straight_to(edit self, goal: Vector, steering: Steering, stride: F64) {
  start = @rider()
  for step in 1..=(start.distance_to(goal) / stride).to_int_clamped() + 1 {
    walk(edit self, steering, ring_for(steering, goal), stride)
    expect @rider().distance_to(start + (goal - start).at_most(F64(step) * stride)) < 0.001
    expect not @cannot_level_out
  }
}

test "from a corner of a whole carpet, he goes straight to the ring" {
  var flight = open_sky()
  seat_at(edit flight, each(0, 18, 494, 512))
  flight.expect_straight_to(ring_of(flight), :level_out, usual_stride)
}

test "holes that aren't in his way don't turn him from the straight line" (seed: u64) {
  var rng = random.new(seed)
  (seat, goal) = (Cell(rng.below(513)), spot_in(rng.below(513), edit rng))
  holes = all_cells.filter(cell => {
    every step in 0..=100 {
      distance_to_stitch(spot_of(seat).toward(goal, F64(step) / 100.0), cell) > 0.5
    }
  })

  for steering in [Steering.level_out, :head_for(goal)] {
    var flight = with_holes(seat, holes)
    flight.expect_straight_to(goal, steering, any_stride(edit rng))
  }
}

// Takes one step toward `goal`, which has to be over cloth and no longer than `stride`.
fn Flight.take_fair_step(edit self, goal: Vector, steering: Steering, stride: F64) {
  (seat, from) = (@trail.carpet.seat, @rider())
  walk(edit self, steering, ring_for(steering, goal), stride)
  expect from.distance_to(@rider()) <= stride + 1e-9
  for tenth in 1..=10 {
    passed = cell_under(from.toward(@rider(), F64(tenth) / 10.0))
    expect passed is some(cell) and @trail.carpet.is_woven(cell)
  }

  beside = neighbors(seat).filter(cell => @trail.carpet.is_woven(cell))
  expect @trail.carpet.seat == seat
    or beside.any(cell => cell == @trail.carpet.seat or neighbors(cell).has(@trail.carpet.seat))
}

// He has to end up as near to the goal as his piece allows, no later than if he'd taken the
// shortest way stitch by stitch, and then keep still. Only then, and only if he's leveling out, may
// he find that he can't.
fn Flight.expect_to_reach(edit self, goal: Vector, steering: Steering, stride: F64) {
  steps = steps_from_seat(@trail.carpet)
  distances = steps.keys().map(cell => distance_to_stitch(goal, cell))
  least = distances.min() else panic("the seat is always listed")
  nearest = steps.keys().filter(cell => distance_to_stitch(goal, cell) < least + 0.001)
  way = nearest.filter_map(cell => steps.get(cell)).max() else panic("one of them is nearest")

  for _ in 0..(F64(way + 2) / stride).to_int_clamped() {
    @take_fair_step(goal, steering, stride)
    if @cannot_level_out { expect @rider().distance_to(goal).is_near(least, 0.001) }
  }

  expect @rider().distance_to(goal).is_near(least, 0.001)
  expect @cannot_level_out == (steering is :level_out and @rider().distance_to(goal) > level_zone)
  arrival = @rider()
  for _ in 0..10 {
    @take_fair_step(goal, steering, stride)
    expect @rider().distance_to(arrival) < 1e-9
  }
}

fn Flight.expect_to_level_out(edit self, ring: Vector, stride: F64) {
  @expect_to_reach(ring, :level_out, stride)
}

// These are his strides at 144, 80, 60 and 40 frames a second. The last is the longest there is.
fn any_stride(edit rng: random.Rng) -> F64 {
  usual_stride * 60.0 / [144.0, 80.0, 60.0, 40.0][rng.below(4)]
}

test "leveling out reaches a ring on his own piece, whatever its shape" (seed: u64) {
  var rng = random.new(seed)
  var flight = tattered(edit rng)
  own = steps_from_seat(flight.trail.carpet).keys()
  flight.expect_to_level_out(spot_in(own[rng.below(own.size)], edit rng), any_stride(edit rng))
}

test "leveling out ends as near to the ring as his piece allows, wherever that is" (seed: u64) {
  var rng = random.new(seed)
  var flight = tattered(edit rng)
  flight.expect_to_level_out(spot_in(rng.below(513), edit rng), any_stride(edit rng))
}

test "of two places that are equally near the ring, he picks one and stays there" {
  // The ring is in the middle of a slit, which he has to go round to change sides.
  slit = all_cells.filter(cell => row_of(cell) == 13 and column_of(cell) < 16)
  var flight = with_holes(each(0, 265, 494), slit)
  flight.expect_to_level_out(Vector {}, usual_stride)
}

test "leveling out follows a way that winds to and fro down the whole carpet" {
  walls = all_cells.filter(cell => {
    row_of(cell) % 2 == 1 and column_of(cell) != if row_of(cell) % 4 == 1 { 18 } else { 0 }
  })

  var flight = with_holes(0, walls)
  flight.expect_to_level_out(spot_of(494), usual_stride)
}

test "he gets to any place on his own piece that's pointed at, whatever its shape" (seed: u64) {
  var rng = random.new(seed)
  var flight = tattered(edit rng)
  spot = place_on_piece(flight.trail.carpet, edit rng)
  flight.expect_to_reach(spot, pointing_at(flight, spot), any_stride(edit rng))
}

test "if his goal unravels or is cut off on the way, he goes to the nearest place" (seed: u64) {
  var rng = random.new(seed)
  var flight = tattered(edit rng)
  own = steps_from_seat(flight.trail.carpet).keys()
  target = own[rng.below(own.size)]
  (goal, stride) = (spot_in(target, edit rng), any_stride(edit rng))
  for _ in 0..rng.below(10) { flight.take_fair_step(goal, :head_for(goal), stride) }

  // It loses the goal's own row, or one between that and the rider's.
  other = if rng.chance(0.5) { target } else { flight.trail.carpet.seat }
  flight = without(flight, cell => row_of(cell) == (row_of(target) + row_of(other)) / 2)
  flight.expect_to_reach(goal, :head_for(goal), stride)
}

test "no mix of steering takes him off his piece, or faster than the keys do" (seed: u64) {
  var rng = random.new(seed)
  var flight = tattered(edit rng)
  own = steps_from_seat(flight.trail.carpet)
  for _ in 0..12 {
    (spot, stride) = (spot_in(rng.below(513), edit rng) * 1.5, any_stride(edit rng))
    steering = [Steering.sit_still, :level_out, :shuffle(spot), :head_for(spot)][rng.below(4)]
    for _ in 0..rng.below(12) {
      from = flight.rider()
      walk(edit flight, steering, spot, stride)
      expect from.distance_to(flight.rider()) <= stride + 1e-9 and own.has(flight.trail.carpet.seat)
    }
  }
}

test "a rider on the very edge of a stitch doesn't hop across its corner" {
  // Stitches 1 and 19 are gone, so the first one meets the rest only at a corner.
  (x, y) = each((0.5, 0.4), (0.4, 0.5), (0.5, 0.5))
  var flight = with_perch(with_holes(0, [1, 19]), Vector { x, y })
  walk(edit flight, each(south, east, Steering.level_out), ring_of(flight), usual_stride)
  expect flight.trail.carpet.seat == 0
}
