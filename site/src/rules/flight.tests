import random
import ./helpers {
  east, fly, north, nose_center, on_cut_nose, open_sky, over, south, spot_in, steps_from_seat,
  stitch_at, tattered_and_cut, with_run, without,
}
import ./pointing { seat_toward }
import ./run { Edge }

// Only this file may set a flight's fields, or take one part of a step. Other files' tests do that
// through the helpers that follow.

pub fn with_carpet(flight: Flight, seat: Cell, holes: [Cell]) -> Flight {
  Flight { ..flight, trail: trail.with_holes(seat, holes) }
}

pub fn with_perch(flight: Flight, perch: Perch) -> Flight { Flight { ..flight, perch } }

pub fn landed_on_terrace(flight: Flight) -> Flight {
  Flight { ..flight, altitude: 0.0, ending: :on_terrace }
}

pub fn shift(edit flight: Flight, yards: Vector) { flight.position += yards }
pub fn seat_at(edit flight: Flight, cell: Cell) { flight.trail.sit(cell) }
pub fn leap_if_marooned(edit flight: Flight) { leap_off_scrap(edit flight.trail, flight.perch) }

// The rider's stride in a usual step, in stitches.
pub const usual_stride = shuffle_speed * tick

// Moves the rider and nothing else.
pub fn walk(edit flight: Flight, steering: Steering, ring: Vector, stride: F64) {
  flight.move_rider(steering, ring, stride)
}

// It's as if a new spire had brushed this stitch.
pub fn start_run(edit flight: Flight, edge: Edge, start: Cell) {
  var index = 0
  while not flight.trail.can_start_run(:spire(index)) { index += 1 }
  flight.trail.catch_on(:spire(index), spire_run(edge, start))
}

// Puts up this spire alone, and lets it brush the carpet.
pub fn brush(edit flight: Flight, spire: course.Spire) {
  flight.course.spires = [spire]
  flight.brush_spires()
}

// Takes an ordinary step at the gate, so that nothing unravels.
pub fn hover(edit flight: Flight) {
  flight.position = middle_of_cloth(flight.trail.carpet) * -stitch_size
  flight.advance(:sit_still)
}

// Takes an ordinary step with no steering, from far enough on to pay out a yard, and from too high
// to come down.
pub fn drift_a_yard(edit flight: Flight) {
  yards = flight.trail.yards()
  flight.position += flight.trail.last_knot() + Vector { y: -slack - 0.5 } - flight.place()
  (flight.velocity, flight.altitude) = (Vector {}, 1.0)
  flight.advance(:sit_still)
  expect flight.trail.yards() == yards + 1
}

test "flying back to the gate makes the carpet whole" {
  var flight = open_sky()
  fly(edit flight, north, 8.0)
  expect flight.trail.carpet.loose.size > 55
  while flight.place().y < -3.0 { flight.advance(south) }
  expect flight.trail.carpet.cells == open_sky().trail.carpet.cells
}

test "the wind carries a level carpet" {
  var flight = over("T....>>\n.....G.")
  fly(edit flight, :sit_still, 1.5)
  expect flight.velocity.x > 3.5
}

test "when there's too little left to lift the rider, he comes down, and the flight is over" {
  var flight = open_sky()
  while flight.lift().strength >= rider_weight { flight.advance(north) }
  expect flight.altitude > 0.45
  fly(edit flight, north, 6.0)
  expect flight.ending == some(:in_the_streets)
  landed = copy flight
  fly(edit flight, south, 1.0)
  expect flight == landed
}

test "a sinking carpet is saved by turning back in time" {
  var flight = open_sky()
  while flight.lift().strength >= rider_weight { flight.advance(north) }
  fly(edit flight, south, 8.0)
  expect flight.ending is none and flight.altitude > 0.5
}

test "a lantern is picked up once, and is kept on the way back" {
  var flight = over("T*.*\n....\n....\n...G")
  fly(edit flight, north, 3.0)
  fly(edit flight, south, 3.0)
  expect flight.lanterns_held() == 1 and flight.lanterns_left == [Vector { x: 5.0 }]
}

test "the carpet lands on the terrace only if it slows down there" {
  var hasty = over("T\n.\n.\n.\n.\nG")
  var careful = copy hasty
  fly(edit hasty, north, 6.0)
  expect hasty.ending is none and hasty.place().y < -10.0

  while not careful.is_over_terrace() { careful.advance(north) }
  fly(edit careful, :level_out, 4.0)
  expect careful.ending == some(:on_terrace)
}

test "a snipped spire starts no run while it's pressed against, and is still in the way" {
  var flight = over("TO\n..\n..\n..\n.G")
  while not flight.can_snip() { flight.advance(north) }
  before = copy flight
  flight.snip()
  expect flight == Flight { ..before, trail: flight.trail }
  expect flight.trail.carpet == before.trail.carpet

  fly(edit flight, north, 4.0)
  expect flight.place().y > 3.0 and flight.trail.carpet.loose.count(it => it.thread != 0) == 1
  fly(edit flight, south, 2.5)
  expect flight.trail.threads.size == 1
  fly(edit flight, north, 6.0)
  expect flight.place().y > 3.0 and flight.trail.threads.size == 1
}

test "a flight that's over can't be snipped" {
  var flight = with_run(:left, 6, 60)
  while flight.ending is none { flight.advance(north) }
  landed = copy flight
  flight.snip()
  expect flight == landed and not flight.can_snip()
}

test "when a run cuts the carpet in two, the part behind the rider stops counting" {
  var flight = open_sky()
  start_run(edit flight, :left, stitch_at(0, 14))
  while flight.trail.yards() < 89 { flight.advance(north) }
  joined = flight.lift()
  while flight.trail.yards() < 90 { flight.advance(north) }

  // The run has taken rows 12 to 16 of 18 columns, and its first stitch from the last one cuts it.
  expect joined.stitches == 513 - 89 - 90
  expect flight.lift().stitches == 12 * 19
  expect center_of(flight.lift()).y < center_of(joined).y - 3.0
}

test "a cut pays out no thread, since the threads follow all the cloth" {
  var flight = with_run(:left, 6, 89)
  while flight.lift().stitches > 200 { flight.advance(north) }
  expect flight.trail.yards() == 90 and flight.lift().stitches == 76
  for _ in 0..6 { flight.advance(north) }
  expect flight.trail.yards() == 90
}

test "after a cut, the carpet sinks as fast as that piece's lift lets it" {
  var flight = on_cut_nose(0)
  flight.advance(:sit_still)

  // It's 102 short of 190, so it sinks by 0.1 + 0.15 × 102 / 190 a second.
  expect flight.altitude.is_near(1.0 - 0.180526 / 60.0, 1e-7)
}

// A terrace, some lanterns and some winds, all within a few yards of a carpet at the gate.
fn crowded_course(edit rng: random.Rng) -> Course {
  places = List.filled_by(13, _ => Vector { x: rng.float() - 0.5, y: rng.float() - 0.5 } * 12.0)
  Course {
    size: Vector {},
    terrace: places[0],
    lanterns: places[1..9],
    gusts: places[9..].map(place => course.Gust { place, wind: place.unit() * 4.0 }),
  }
}

test "a step goes just the same if all that's cut off is taken away" (seed: u64) {
  var rng = random.new(seed)
  var flight = Flight { ..tattered_and_cut(edit rng), altitude: 0.05 + 0.9 * rng.float() }
  flight.expect_step_to_ignore_cut_off(edit rng)
}

test "so does a step among lanterns and winds, beside the terrace" (seed: u64) {
  var rng = random.new(seed)
  course = crowded_course(edit rng)

  // All of it is within the thread's slack, so that no stitch leaves.
  var flight = Flight {
    ..tattered_and_cut(edit rng),
    course,
    lanterns_left: course.lanterns,
    position: Vector {},
    altitude: if rng.chance(0.5) { 0.001 } else { 0.5 },
  }

  // A rider on a scrap has a use for what's cut off, so he takes his leap first.
  leap_if_marooned(edit flight)
  flight.expect_step_to_ignore_cut_off(edit rng)
}

fn Flight.expect_step_to_ignore_cut_off(edit self, edit rng: random.Rng) {
  own = steps_from_seat(@trail.carpet)
  var bare = without(self, cell => not own.has(cell))

  spot = spot_in(rng.below(513), edit rng)
  expect seat_toward(@trail.carpet, spot) == seat_toward(bare.trail.carpet, spot)
  steering = [Steering.sit_still, :level_out, :shuffle(spot), :head_for(spot)][rng.below(4)]
  @advance(steering)
  bare.advance(steering)
  expect @velocity == bare.velocity and @position == bare.position
  expect @altitude == bare.altitude and @cannot_level_out == bare.cannot_level_out
  expect @lanterns_left == bare.lanterns_left and @ending == bare.ending
}

// A whole carpet that's this far east of the terrace's middle, and about to touch down.
fn ending_at(yards: F64, speed: F64) -> Ending? {
  var flight = Flight {
    ..over("T"),
    position: Vector { x: yards },
    velocity: Vector { y: speed },
    altitude: 0.001,
  }

  flight.advance(:sit_still)
  flight.ending
}

test "it lands within 4.5 yards of the terrace's middle, at under 3 yards a second" {
  expect ending_at(4.4, 0.0) == some(:on_terrace) and ending_at(4.6, 0.0) is none

  // A level carpet loses 4% of its speed in the step.
  expect ending_at(0.0, 3.1) == some(:on_terrace) and ending_at(0.0, 3.2) is none
}

// He's on the nose of a cut carpet, with his own piece's center of lift at `place`. The middle of
// all the cloth is three yards south of that.
fn cut_nose_at(place: Vector, chart: Str) -> Flight {
  Flight {
    ..on_cut_nose(0),
    course: Course.from_chart(chart),
    lanterns_left: Course.from_chart(chart).lanterns,
    position: place - nose_center * stitch_size,
  }
}

test "after a cut, he lands where his own piece comes down" {
  // His piece is wholly on the terrace in the first, and wholly off it in the second.
  var on = Flight { ..cut_nose_at(Vector { y: 2.5 }, "T"), altitude: 0.001 }
  var off = Flight { ..cut_nose_at(Vector { y: -6.0 }, "T"), altitude: 0.001 }
  on.advance(:sit_still)
  off.advance(:sit_still)
  expect on.ending == some(:on_terrace) and off.ending == some(:in_the_streets)
}

test "after a cut, only his own piece picks up a lantern" {
  var near = cut_nose_at(Vector { y: 1.0 }, "*.T"), far = cut_nose_at(Vector { y: -6.0 }, "*.T")
  near.advance(:sit_still)
  far.advance(:sit_still)
  expect near.lanterns_held() == 1 and far.lanterns_held() == 0
}

test "after a cut, only a wind on his own piece carries him" {
  var inside = cut_nose_at(Vector {}, ">.T"), outside = cut_nose_at(Vector { y: -4.0 }, ">.T")
  inside.advance(:sit_still)
  outside.advance(:sit_still)
  expect inside.velocity.x > 0.1 and outside.velocity == Vector {}
}

test "the rider stays on the carpet, at any length of step that a flight accepts" (seconds: Step) {
  var flight = open_sky()
  for _ in 0..20 { flight.advance(east, seconds: seconds) }
  expect flight.rider().x <= 9.5
}
