import random
import ./balance { lean }
import ./helpers {
  any_direction, cut_across, distance_to_stitch, east, fly, north, nose_center, on_cut_nose,
  open_sky, over, ring_of, south, spot_in, steps_from_seat, stitch_at, tattered, tattered_and_cut,
  with_holes, with_run, without,
}
import ./pattern
import ./run { Edge }

// Only this file may set a flight's fields, or take one part of a step. Other files' tests do that
// through the helpers that follow.

pub fn with_carpet(flight: Flight, seat: Cell, holes: [Cell]) -> Flight {
  Flight { ..flight, trail: trail.with_holes(seat, holes) }
}

pub fn with_perch(flight: Flight, perch: Perch) -> Flight { Flight { ..flight, perch } }

pub fn landed_on_terrace(flight: Flight) -> Flight {
  Flight { ..flight, altitude: 0.0, ending: :on_terrace }
}

pub fn shift(edit flight: Flight, yards: Vector) { flight.position += yards }
pub fn seat_at(edit flight: Flight, cell: Cell) { flight.trail.sit(cell) }
pub fn leap(edit flight: Flight) { leap_off_scrap(edit flight.trail, flight.perch) }

// The rider's stride in a usual step, in stitches.
pub const usual_stride = shuffle_speed * tick

// Moves the rider and nothing else.
pub fn walk(edit flight: Flight, steering: Steering, ring: Vector, stride: F64) {
  flight.move_rider(steering, ring, stride)
}

// It's as if a new spire had brushed this stitch.
pub fn start_run(edit flight: Flight, edge: Edge, start: Cell) {
  var index = 0
  while flight.trail.is_caught_on(:spire(index)) or flight.trail.snipped == some(:spire(index)) {
    index += 1
  }

  flight.trail.catch_on(:spire(index), spire_run(edge, start))
}

// Puts up this spire alone, and lets it brush the carpet.
pub fn brush(edit flight: Flight, spire: course.Spire) {
  flight.course.spires = [spire]
  flight.brush_spires()
}

// Takes an ordinary step at the gate, so that nothing unravels.
pub fn hover(edit flight: Flight) {
  flight.position = middle_of_cloth(flight.trail.carpet) * -stitch_size
  flight.advance(:sit_still)
}

// Takes an ordinary step with no steering, from far enough on to pay out a yard, and from too high
// to come down.
pub fn drift_a_yard(edit flight: Flight) {
  yards = flight.trail.yards()
  flight.position += flight.trail.last_knot() + Vector { y: -slack - 0.5 } - flight.place()
  (flight.velocity, flight.altitude) = (Vector {}, 1.0)
  flight.advance(:sit_still)
  expect flight.trail.yards() == yards + 1
}

test "a rider on the center of lift hovers, and loses nothing" {
  var flight = open_sky()
  fly(edit flight, :sit_still, 3.0)
  expect flight.position == open_sky().position and flight.lift().stitches == 513
}

test "the carpet slides toward the rider's side, and stops when he levels out" {
  var flight = open_sky()
  fly(edit flight, east, 3.0)
  expect column_of(flight.trail.carpet.seat) == 18 and flight.velocity.x > 8.0
  fly(edit flight, :level_out, 3.0)
  expect flight.velocity.length() < 0.1
}

test "a rider who keeps his seat is overtaken by the center of lift, and the carpet stalls" {
  var flight = open_sky()
  fly(edit flight, :head_for(Vector { y: -3.0 }), 3.0)
  expect flight.velocity.y < -2.0
  fly(edit flight, :sit_still, 90.0)
  expect flight.velocity.length() < 0.3 and flight.ending is none
}

test "flying back to the gate makes the carpet whole" {
  var flight = open_sky()
  fly(edit flight, north, 8.0)
  expect flight.trail.carpet.loose.size > 55
  while flight.place().y < -3.0 { flight.advance(south) }
  expect flight.trail.carpet.cells == open_sky().trail.carpet.cells
}

test "the wind carries a level carpet" {
  var flight = over("T....>>\n.....G.")
  fly(edit flight, :sit_still, 1.5)
  expect flight.velocity.x > 3.5
}

test "when there's too little left to lift the rider, he comes down, and the flight is over" {
  var flight = open_sky()
  while flight.lift().strength >= rider_weight { flight.advance(north) }
  expect flight.altitude > 0.45
  fly(edit flight, north, 6.0)
  expect flight.ending == some(:in_the_streets)
  landed = copy flight
  fly(edit flight, south, 1.0)
  expect flight == landed
}

test "a sinking carpet is saved by turning back in time" {
  var flight = open_sky()
  while flight.lift().strength >= rider_weight { flight.advance(north) }
  fly(edit flight, south, 8.0)
  expect flight.ending is none and flight.altitude > 0.5
}

test "a lantern is picked up once, and is kept on the way back" {
  var flight = over("T*.*\n....\n....\n...G")
  fly(edit flight, north, 3.0)
  fly(edit flight, south, 3.0)
  expect flight.lanterns_held() == 1 and flight.lanterns_left == [Vector { x: 5.0 }]
}

test "the carpet lands on the terrace only if it slows down there" {
  var hasty = over("T\n.\n.\n.\n.\nG")
  var careful = copy hasty
  fly(edit hasty, north, 6.0)
  expect hasty.ending is none and hasty.place().y < -10.0

  while not careful.is_over_terrace() { careful.advance(north) }
  fly(edit careful, :level_out, 4.0)
  expect careful.ending == some(:on_terrace)
}

fn edges_running(flight: Flight) -> List<Text> {
  flight.trail.threads.map(thread => thread.run.edge.name)
}

fn edges_after_flying(direction: Vector) -> List<Text> {
  var flight = over("T..o...\n.......\n.......\no.....o\n...G...\n.......\n...o...")
  fly(edit flight, :shuffle(direction), 2.5)
  edges_running(flight)
}

test "a spire starts a run from the edge that brushes it" {
  expect edges_after_flying(Vector { x: -1.0 }) == ["tail", "left"]
  expect edges_after_flying(Vector { x: 1.0 }) == ["tail", "right"]
  expect edges_after_flying(Vector { y: -1.0 }) == ["tail", "nose"]
  expect edges_after_flying(Vector { y: 1.0 }) == ["tail", "tail"]
}

test "a spire that's passed with room to spare starts nothing" {
  var flight = over("To.o\n....\n....\n..G.")
  fly(edit flight, north, 4.0)
  expect flight.place().y < -5.0 and edges_running(flight) == ["tail"]
}

test "a spire stops a carpet that flies straight at it, and backing away frees its thread" {
  var flight = over("TO\n..\n..\n..\n.G")
  fly(edit flight, north, 6.0)
  expect flight.place().y > 3.0 and flight.trail.threads.size == 2
  fly(edit flight, south, 2.5)
  expect flight.trail.threads.size == 1
}

test "a snipped spire starts no run while it's pressed against, and is still in the way" {
  var flight = over("TO\n..\n..\n..\n.G")
  while not flight.can_snip() { flight.advance(north) }
  before = copy flight
  flight.snip()
  expect flight == Flight { ..before, trail: flight.trail }
  expect flight.trail.carpet == before.trail.carpet

  fly(edit flight, north, 4.0)
  expect flight.place().y > 3.0 and flight.trail.carpet.loose.count(it => it.thread != 0) == 1
  fly(edit flight, south, 2.5)
  expect flight.trail.threads.size == 1
  fly(edit flight, north, 6.0)
  expect flight.place().y > 3.0 and flight.trail.threads.size == 1
}

test "a flight that's over can't be snipped" {
  var flight = with_run(:left, 6, 60)
  while flight.ending is none { flight.advance(north) }
  landed = copy flight
  flight.snip()
  expect flight == landed and not flight.can_snip()
}

test "when a run cuts the carpet in two, the part behind the rider stops counting" {
  var flight = open_sky()
  start_run(edit flight, :left, stitch_at(0, 14))
  while flight.trail.yards() < 89 { flight.advance(north) }
  joined = flight.lift()
  while flight.trail.yards() < 90 { flight.advance(north) }

  // The run has taken rows 12 to 16 of 18 columns, and its first stitch from the last one cuts it.
  expect joined.stitches == 513 - 89 - 90
  expect flight.lift().stitches == 12 * 19
  expect center_of(flight.lift()).y < center_of(joined).y - 3.0
}

test "pointing off the carpet picks the edge in that direction" {
  flight = open_sky()
  expect flight.seat_toward(Vector { x: 3.0, y: -4.0 }) == Vector { x: 3.0, y: -4.0 }
  edge = flight.seat_toward(Vector { x: 200.0, y: -100.0 })
  expect 9.0 < edge.x < 9.5 and edge.y.is_near(edge.x / -2.0, 0.001)
}

test "a rider who's marooned on a scrap leaps clear" {
  // The two domes start runs from both corners of the nose, which meet where he's sitting.
  var flight = over("TO.O\n....\n....\n..G.")
  for _ in 0..600 {
    flight.advance(north)
    woven = 513 - flight.trail.carpet.loose.size
    expect flight.lift().stitches > woven - smallest_piece
  }

  expect edges_running(flight) == ["tail", "left", "right"]
}

test "a rider on a piece that's too weak, but not a scrap, stays on it and sinks" {
  var flight = open_sky()
  start_run(edit flight, :left, stitch_at(0, 7))
  fly(edit flight, north, 20.0)
  expect flight.ending == some(:in_the_streets) and flight.lift().stitches == 5 * 19
}

test "backing past a spire holds its thread until the carpet is clear, and then lets go once" {
  var flight = over("T...\n....\n.O..\n....\n....\n..G.")
  fly(edit flight, north, 3.0)
  var counts: List<Int> = [flight.trail.threads.size]
  while flight.trail.yards() > 0 {
    flight.advance(south)
    if counts.last() != some(flight.trail.threads.size) { counts.push(flight.trail.threads.size) }
  }

  expect counts == [2, 1]
}

test "a carpet that's pressed against a spire slides off it, and isn't held by its own notch" {
  var flight = over("T...\no...\n...G")
  while flight.trail.threads.size == 1 { flight.advance(:shuffle(Vector { x: -1.0 })) }
  fly(edit flight, south, 5.0)
  expect flight.trail.threads.size == 2 and flight.place().y > 20.0
}

test "a row of spires is a wall, wherever it's flown into" {
  var flight = over("T......\nooooooo\n.......\n.......\n...G...")
  shift(edit flight, Vector { x: each(0.0, 1.0, 2.0, 2.5) })
  fly(edit flight, north, 8.0)
  expect flight.place().y > 5.0
}

test "a cut pays out no thread, since the threads follow all the cloth" {
  var flight = with_run(:left, 6, 89)
  while flight.lift().stitches > 200 { flight.advance(north) }
  expect flight.trail.yards() == 90 and flight.lift().stitches == 76
  for _ in 0..6 { flight.advance(north) }
  expect flight.trail.yards() == 90
}

test "pointing out through a gap's open end takes him to the nearest place, at its mouth" {
  (edge, side, column) = each((Edge.left, -1.0, 0), (Edge.right, 1.0, 18))

  // The gap takes rows 10 to 14, and the ring is over row 11.
  var flight = with_run(edge, 12, 60)
  pointer = spot_of(stitch_at(9, 11)) + Vector { x: 60.0 * side }
  for _ in 0..120 { flight.advance(:head_for(flight.seat_toward(pointer))) }
  expect flight.trail.carpet.seat == stitch_at(column, 9) and flight.velocity.x * side > 8.0
}

test "pointing picks the last of his piece on the way, or else the nearest place on it" (
  seed: u64,
) {
  var rng = random.new(seed)
  direction = any_direction(edit rng)
  across = Vector { x: -direction.y, y: direction.x }

  // It has a gap too, from a little behind its middle and out in that direction.
  flight = without(tattered(edit rng), cell => {
    spot_of(cell).dot(across).abs() < 2.5 and spot_of(cell).dot(direction) > -4.0
  })

  own = steps_from_seat(flight.trail.carpet).keys()
  for _ in 0..5 {
    pointer = direction * 25.0 * rng.float() + Vector { x: rng.normal(), y: rng.normal() } * 2.0
    picked = flight.seat_toward(pointer)
    expect is_on(own, picked)

    way = List.filled_by(1001, step => ring_of(flight).toward(pointer, F64(step) / 1000.0))
    least = own.map(cell => distance_to_stitch(pointer, cell)).min() else panic("he has a seat")
    is_nearest = picked.distance_to(pointer).is_near(least, 0.001)
    detour = ring_of(flight).distance_to(picked) + picked.distance_to(pointer)
    is_on_the_way = detour.is_near(ring_of(flight).distance_to(pointer), 1e-9)

    // The way is looked at in a hundred steps, so a sliver of a stitch on it may not count.
    last_solid = way.chunks(13).list().last_where(places => places.all(place => is_on(own, place)))
    if last_solid is some(places) {
      expect is_on_the_way and picked.distance_to(pointer) <= places[0].distance_to(pointer)
    } else {
      expect is_nearest or is_on_the_way
    }
  }
}

test "after a cut, a rider on his own piece's center of lift doesn't lean" {
  var flight = on_cut_nose(0)
  expect flight.rider().distance_to(nose_center) < 1e-9
  flight.advance(:sit_still)
  expect flight.velocity == Vector {}
}

test "after a cut, the carpet tips as easily as a piece of that size does" {
  var flight = on_cut_nose(3)
  flight.advance(:sit_still)

  // He's 2.4 stitches out of the level zone, and 0.34 × √76 = 2.964 would be a full lean. That asks
  // for 0.8097 × 8.5 yards a second, of which a step takes up 2.6 / 60.
  expect flight.velocity.distance_to(Vector { x: 0.29824 }) < 1e-5
}

test "after a cut, the carpet sinks as fast as that piece's lift lets it" {
  var flight = on_cut_nose(0)
  flight.advance(:sit_still)

  // It's 102 short of 190, so it sinks by 0.1 + 0.15 × 102 / 190 a second.
  expect flight.altitude.is_near(1.0 - 0.180526 / 60.0, 1e-7)
}

test "after a cut, pointing off the carpet goes by the direction from his own piece's center" {
  edge = on_cut_nose(0).seat_toward(nose_center + Vector { x: 200.0 })
  expect 9.0 < edge.x < 9.5 and edge.y.is_near(nose_center.y, 1e-9)
}

test "pointing across a cut leans the carpet that way, and not along the cut" {
  var flight = on_cut_nose(0)
  pointer = nose_center + Vector { x: 1.0, y: 1.0 } * each(8.0, 200.0)
  for _ in 0..60 {
    walk(edit flight, :head_for(flight.seat_toward(pointer)), nose_center, usual_stride)
  }

  lean = balance.lean(flight.lift(), flight.rider())
  expect lean.y > 0.5 and lean.x.is_near(lean.y, 1e-9)
}

test "a piece that's cut off touches no spire" {
  // The spire overlaps the last two rows, and nothing else.
  (nose, tail) = (cut_across(4, 0).trail.carpet, cut_across(4, 512).trail.carpet)
  spire = course.Spire { place: Vector { y: 4.4 }, radius: 1.5 }
  expect Contact.between(tail, Vector {}, spire)?.cell == some(stitch_at(9, 26))
  expect Contact.between(nose, Vector {}, spire) is none
}

test "the lean agrees with a plain model that knows only the rider's piece" (seed: u64) {
  var rng = random.new(seed)
  var flight = tattered_and_cut(edit rng)
  own = steps_from_seat(flight.trail.carpet).keys()
  var total = Vector {}, strength = 0.0
  for cell in own {
    lift = if pattern.medallion[cell] == :gold { 3.0 } else { 1.0 }
    total += Vector { x: F64(cell % 19 - 9), y: F64(cell / 19 - 13) } * lift
    strength += lift
  }

  offset = flight.rider() - total / strength
  share = ((offset.length() - 0.6) / max(0.34 * F64(own.size).sqrt(), 1.0)).clamp(0.0, 1.0)
  flight.advance(:sit_still)
  expect flight.velocity.distance_to(offset.unit() * (share * 8.5 * 2.6 / 60.0)) < 1e-9
}

// A terrace, some lanterns and some winds, all within a few yards of a carpet at the gate.
fn crowded_course(edit rng: random.Rng) -> Course {
  places = List.filled_by(13, _ => Vector { x: rng.float() - 0.5, y: rng.float() - 0.5 } * 12.0)
  Course {
    size: Vector {},
    terrace: places[0],
    lanterns: places[1..9],
    gusts: places[9..].map(place => course.Gust { place, wind: place.unit() * 4.0 }),
  }
}

test "a step goes just the same if all that's cut off is taken away" (seed: u64) {
  var rng = random.new(seed)
  var flight = Flight { ..tattered_and_cut(edit rng), altitude: 0.05 + 0.9 * rng.float() }
  flight.expect_step_to_ignore_cut_off(edit rng)
}

test "so does a step among lanterns and winds, beside the terrace" (seed: u64) {
  var rng = random.new(seed)
  course = crowded_course(edit rng)

  // All of it is within the thread's slack, so that no stitch leaves.
  var flight = Flight {
    ..tattered_and_cut(edit rng),
    course,
    lanterns_left: course.lanterns,
    position: Vector {},
    altitude: if rng.chance(0.5) { 0.001 } else { 0.5 },
  }

  // A rider on a scrap has a use for what's cut off, so he takes his leap first.
  leap(edit flight)
  flight.expect_step_to_ignore_cut_off(edit rng)
}

fn Flight.expect_step_to_ignore_cut_off(edit self, edit rng: random.Rng) {
  own = steps_from_seat(@trail.carpet)
  var bare = without(self, cell => not own.has(cell))

  spot = spot_in(rng.below(513), edit rng)
  expect @seat_toward(spot) == bare.seat_toward(spot)
  steering = [Steering.sit_still, :level_out, :shuffle(spot), :head_for(spot)][rng.below(4)]
  @advance(steering)
  bare.advance(steering)
  expect @velocity == bare.velocity and @position == bare.position
  expect @altitude == bare.altitude and @cannot_level_out == bare.cannot_level_out
  expect @lanterns_left == bare.lanterns_left and @ending == bare.ending
}

// The rider is on the first of this many stitches, and the rest of the first three rows are gone.
fn on_scrap(stitches: Int) -> Flight { with_holes(0, all_cells[stitches..3 * 19]) }

test "he leaps from 29 stitches to the nearest stitch of the larger piece, but stays on 30" {
  var small = on_scrap(29), large = on_scrap(30)
  hover(edit small)
  hover(edit large)
  expect small.trail.carpet.seat == stitch_at(0, 3) and large.trail.carpet.seat == 0
}

test "he leaps past another scrap, and stays where he is if there are only scraps" {
  holes = all_cells.filter(cell => row_of(cell) % 2 == 1)
  var striped = with_holes(4, holes)
  var based = with_holes(4, holes[..3 * 19])
  hover(edit striped)
  hover(edit based)
  expect striped.trail.carpet.seat == 4 and based.trail.carpet.seat == stitch_at(4, 6)
}

test "each spire that's brushed holds a thread of its own, from the stitch that touched it" {
  // The carpet sits between the first and the last, which are level with rows 9 and 17.
  spires = [Vector { x: -3.6, y: -1.0 }, Vector { y: 30.0 }, Vector { x: 3.6, y: 1.0 }].map(
    place => course.Spire { place, radius: 1.5 }
  )
  var flight = Flight(Course { ..open_sky().course, gate: Vector {}, spires }, pattern.medallion)
  hover(edit flight)
  expect flight.trail.threads[1..].map(thread => (thread.snag, thread.run)) == [
    (:spire(0), spire_run(:left, stitch_at(0, 9))),
    (:spire(2), spire_run(:right, stitch_at(18, 17))),
  ]
}

// A whole carpet that's this far east of the terrace's middle, and about to touch down.
fn ending_at(yards: F64, speed: F64) -> Ending? {
  var flight = Flight {
    ..over("T"),
    position: Vector { x: yards },
    velocity: Vector { y: speed },
    altitude: 0.001,
  }

  flight.advance(:sit_still)
  flight.ending
}

test "it lands within 4.5 yards of the terrace's middle, at under 3 yards a second" {
  expect ending_at(4.4, 0.0) == some(:on_terrace) and ending_at(4.6, 0.0) is none

  // A level carpet loses 4% of its speed in the step.
  expect ending_at(0.0, 3.1) == some(:on_terrace) and ending_at(0.0, 3.2) is none
}

test "a spire that brushes the edge of a cut starts its run there, and not beyond the cut" {
  // Rows 12 to 16 are gone, and the spire touches the middle of row 11, on the rider's side.
  gap = all_cells.filter(cell => 12 <= row_of(cell) <= 16)
  spires = [course.Spire { place: Vector { y: 0.9 }, radius: 1.5 }]
  var flight =
    with_carpet(Flight(Course { ..open_sky().course, spires }, pattern.medallion), 0, gap)
  hover(edit flight)
  expect edges_running(flight) == ["tail", "tail"]
  expect flight.trail.carpet.loose.last()?.cell == some(stitch_at(11, 11))
}

test "a spire's thread comes from where it touched the carpet, whatever its shape" (seed: u64) {
  var rng = random.new(seed)
  var flight = tattered_and_cut(edit rng)
  own = steps_from_seat(flight.trail.carpet).keys()
  if own.size == 1 { return }

  // It overlaps some stitch of the rider's piece, from any side.
  aside = Vector { x: rng.float() - 0.5, y: rng.float() - 0.5 }.unit() * 1.4
  touched = flight.place_of(spot_of(own[rng.below(own.size)]))
  spire = course.Spire { place: touched + aside, radius: 1.5 }
  before = copy flight
  brush(edit flight, spire)

  // Two stitches each way from one that it touches is under three quarters of a yard.
  [taken] = flight.trail.carpet.loose[before.trail.carpet.loose.size..] else panic("it takes one")
  expect before.place_of(spot_of(taken.cell)).distance_to(spire.place) < spire.radius + 0.75
}

// He's on the nose of a cut carpet, with his own piece's center of lift at `place`. The middle of
// all the cloth is three yards south of that.
fn cut_nose_at(place: Vector, chart: Str) -> Flight {
  Flight {
    ..on_cut_nose(0),
    course: Course.from_chart(chart),
    lanterns_left: Course.from_chart(chart).lanterns,
    position: place - nose_center * stitch_size,
  }
}

test "after a cut, he lands where his own piece comes down" {
  // His piece is wholly on the terrace in the first, and wholly off it in the second.
  var on = Flight { ..cut_nose_at(Vector { y: 2.5 }, "T"), altitude: 0.001 }
  var off = Flight { ..cut_nose_at(Vector { y: -6.0 }, "T"), altitude: 0.001 }
  on.advance(:sit_still)
  off.advance(:sit_still)
  expect on.ending == some(:on_terrace) and off.ending == some(:in_the_streets)
}

test "after a cut, only his own piece picks up a lantern" {
  var near = cut_nose_at(Vector { y: 1.0 }, "*.T"), far = cut_nose_at(Vector { y: -6.0 }, "*.T")
  near.advance(:sit_still)
  far.advance(:sit_still)
  expect near.lanterns_held() == 1 and far.lanterns_held() == 0
}

test "after a cut, only a wind on his own piece carries him" {
  var inside = cut_nose_at(Vector {}, ">.T"), outside = cut_nose_at(Vector { y: -4.0 }, ">.T")
  inside.advance(:sit_still)
  outside.advance(:sit_still)
  expect inside.velocity.x > 0.1 and outside.velocity == Vector {}
}

test "the rider stays on the carpet, at any length of step that a flight accepts" (seconds: Step) {
  var flight = open_sky()
  for _ in 0..20 { flight.advance(east, seconds: seconds) }
  expect flight.rider().x <= 9.5
}
