// One flight, from the gate to wherever it comes down. It knows nothing about the page.
import ./balance {
  Perch, center_of, level_zone, middle_cell, middle_of_cloth, rider_weight, spot_of, stitch_size,
}
import ./carpet { Carpet, Pattern }
import ./contact { Contact }
import ./course { Course, terrace_radius }
import ./grid { Cell, cell_at, column_of, row_of, touches }
import ./leap { leap_off_scrap }
import ./piece { Lift, has_same_piece, lift_of, only_the_piece_lifts }
import ./run { spire_run }
import ./trail { Trail, slack }
import ./vector { Vector }
import ./way { Way }

// A flight should be moved on by about this many seconds at a time, or fewer.
pub const tick = 1.0 / 60.0

// The seconds that one step takes. The rider mustn't have time to walk a whole stitch in it.
type Step = F64 where 0.0 <= it <= 0.03

const top_speed = 8.5  // In yards a second.
const landing_speed = 3.0
const agility = 2.6         // How quickly the carpet takes up the speed that its lean asks for.
const shuffle_speed = 20.0  // In stitches a second.
const lantern_reach = 3.8

// All that the player can do is to move the rider. A shuffle goes straight, and stops at a gap. To
// head for a spot or level out, he goes round any gap, and as near as his own piece lets him.
pub type Steering = sit_still | shuffle(direction: Vector) | head_for(spot: Vector) | level_out

pub type Ending = on_terrace | in_the_streets

pub type Flight {
  pub readonly course: Course,
  pub readonly trail: Trail,
  // Where the middle of the carpet would be if it were whole.
  pub readonly position: Vector,
  pub readonly velocity: Vector = Vector {},
  // This is 0 on the ground, and 1 at the most.
  pub readonly altitude: F64 = 1.0,
  pub readonly perch: Perch = Vector {},
  // Leveling out took him as near to the center of lift as he could get, and that isn't enough.
  pub readonly cannot_level_out: Bool = false,
  pub readonly lanterns_left: List<Vector>,
  pub readonly seconds: F64 = 0.0,
  pub readonly ending: Ending? = none,
}
  claim 0.0 <= @altitude <= 1.0 and (@altitude == 0.0) == (@ending is not none)
  claim @lanterns_left.size <= @course.lanterns.size
  // The colors that the carpet is held to are those that it took off with.
  claim every method {
    @trail.carpet.pattern == old @trail.carpet.pattern and identical(@course, old @course)
  }
  // A snipped run never takes another stitch, and the snip isn't given back.
  claim every method { @trail.stays_snipped(old @trail) }

pub fn Flight.new(course: Course, pattern: Pattern) -> Flight {
  claim result.trail.carpet.pattern == pattern and result.trail.carpet.loose.is_empty()
  claim result.lanterns_held() == 0 and result.ending is none and result.trail.snipped is none

  Flight {
    course,
    trail: Trail(Carpet(pattern, middle_cell), course.gate),
    position: course.gate - Vector { y: slack - 0.05 },
    lanterns_left: course.lanterns,
  }
}

pub fn Flight.lift(self) -> Lift { lift_of(@trail.carpet) }
pub fn Flight.rider(self) -> Vector { spot_of(@trail.carpet.seat) + @perch }
pub fn Flight.place_of(self, spot: Vector) -> Vector { @position + spot * stitch_size }
pub fn Flight.lanterns_held(self) -> Int { @course.lanterns.size - @lanterns_left.size }

pub fn Flight.can_snip(self) -> Bool {
  spec is_held = @trail.threads.any(thread => thread.snag is :spire(_))
  claim result == (is_held and @trail.snipped is none and @ending is none)

  @ending is none and @trail.can_snip()
}

// This counts what's cut off, so it doesn't jump at a cut. The threads and the camera follow it.
pub fn Flight.place(self) -> Vector { @place_of(middle_of_cloth(@trail.carpet)) }

// The center of lift of the rider's piece, which is what meets the terrace, winds and lanterns.
fn Flight.ring_place(self) -> Vector { @place_of(center_of(@lift())) }

pub fn Flight.is_over_terrace(self) -> Bool {
  @ring_place().distance_to(@course.terrace) < terrace_radius
}

pub fn Flight.wind(self) -> Vector { @course.wind_at(@ring_place()) }

fn Flight.lanterns_out_of_reach(self) -> List<Vector> {
  ring = @ring_place()
  @lanterns_left.filter(lantern => lantern.distance_to(ring) > lantern_reach)
}

// Nothing that's cut off decides whether he's over the terrace, in a wind or at a lantern.
pub proof fn only_the_piece_meets_the_course(flight: Flight, other: Flight) {
  require has_same_piece(flight.trail.carpet, other.trail.carpet)
  require identical(other.position, flight.position) and identical(other.course, flight.course)
  require identical(other.lanterns_left, flight.lanterns_left)
  claim other.is_over_terrace() == flight.is_over_terrace()
  claim identical(other.wind(), flight.wind())
  claim identical(other.lanterns_out_of_reach(), flight.lanterns_out_of_reach())

  only_the_piece_lifts(flight.trail.carpet, other.trail.carpet)
}

// All that a step may do to the stitches. It winds in a yard, pays one out or does neither, and
// then spires may start threads. What's on the yards that are left stays as it was. A new yard
// gives each running thread a stitch, and otherwise only a new thread gets one. It snips nothing.
spec fn is_one_step(before: Trail, after: Trail) -> Bool {
  kept = before.stitches_up_to(after.yards())
  held = before.threads_up_to(after.yards())
  (after.yards() - before.yards()).abs() <= 1
    and after.threads.starts_with(held)
    and after.snipped == before.snipped
    and after.has_dealt(kept, if after.yards() > before.yards() { 0 } else { held.size })
}

pub fn Flight.advance(edit self, steering: Steering, seconds: Step = tick) {
  claim is_one_step(old @trail, @trail)

  // A flight that's over stays as it ended, and only one that's over the terrace ends on it.
  claim if old @ending is not none { identical(self, old self) }
  claim if old @ending is none and @ending is some(ending) {
    (ending == :on_terrace) == @is_over_terrace()
  }

  // A piece that can't carry the rider sinks, whatever is cut off. One that can never drops him.
  claim if old @ending is none {
    if old @lift().strength < rider_weight {
      has_sunk(old @altitude, @altitude, seconds)
    } else {
      @ending != some(:in_the_streets)
    }
  }

  claim @lanterns_held() >= old @lanterns_held()

  if @ending is not none { return }
  lift = @lift()
  @move_rider(steering, center_of(lift), shuffle_speed * seconds)
  @glide(lift, seconds)
  @lanterns_left = @lanterns_out_of_reach()

  // The spires come second, so one that's still being touched keeps hold of a carpet that backs up.
  @trail.follow(@place())
  @brush_spires()
  leap_off_scrap(edit @trail, @perch)
  @rise_or_sink(lift.strength, seconds)
  @seconds += seconds
}

pub fn Flight.snip(edit self) {
  // It takes no stitch, mends none, and moves neither the rider nor the carpet.
  claim identical(self, Flight { ..old self, trail: @trail })
  claim identical(@trail.carpet, old @trail.carpet) and identical(@trail.knots, old @trail.knots)
  claim @trail.threads == old @trail.threads
  claim if old @can_snip() {
    @trail.snipped == @trail.threads.last()?.snag and not @can_snip()
  } else {
    identical(self, old self)
  }

  if @can_snip() { @trail.snip() }
}

fn Flight.move_rider(edit self, steering: Steering, center: Vector, stride: F64) {
  // He only goes from a stitch to one beside it, so never over a hole or across a corner.
  spec from = old @trail.carpet.seat
  claim @trail.carpet.seat == from or any via: Cell {
    @trail.carpet.is_woven(via)
      and touches(from, via)
      and (via == @trail.carpet.seat or touches(via, @trail.carpet.seat))
  }

  claim @trail.is_same_but_for_seat(old @trail) and @lift() == old @lift()

  if steering is not :level_out { @cannot_level_out = false }
  step = match steering {
    :sit_still => Vector {}
    :shuffle(direction) => direction.unit() * stride
    :head_for(spot) => (Way.toward(@trail.carpet, @rider(), spot).next - @rider()).at_most(stride)
    :level_out => @plan_to_level_out(center, stride)
  }

  // Taking the two axes in turn lets him slide along an edge, and keeps him from hopping a corner.
  @step_rider(Vector { x: step.x })
  @step_rider(Vector { y: step.y })
  proof only_the_piece_lifts(old @trail.carpet, @trail.carpet)
}

// Returns his next step. Once he's found that he can't level out, that stands even while he walks
// after a center that has moved, so that the advice doesn't flicker.
fn Flight.plan_to_level_out(edit self, center: Vector, stride: F64) -> Vector {
  way = Way.toward(@trail.carpet, @rider(), center)
  is_there = way.next == way.end and @rider().distance_to(way.end) <= stride
  @cannot_level_out = (is_there or @cannot_level_out) and way.end.distance_to(center) > level_zone
  (way.next - @rider()).at_most(stride)
}

fn Flight.step_rider(edit self, step: Vector) {
  require step.x == 0.0 or step.y == 0.0
  claim @trail.carpet.seat == old @trail.carpet.seat
    or touches(old @trail.carpet.seat, @trail.carpet.seat)

  seat = @trail.carpet.seat
  goal = @perch + step

  // Only the axis that he's moving along counts, or sitting right on an edge would round him over.
  across = if step.x == 0.0 { 0 } else { goal.x.round().to_int_clamped(-1, 1) }
  down = if step.y == 0.0 { 0 } else { goal.y.round().to_int_clamped(-1, 1) }
  cell = cell_at(column_of(seat) + across, row_of(seat) + down) else return
  if not @trail.carpet.is_woven(cell) { return }
  @trail.sit(cell)
  @perch = goal + spot_of(seat) - spot_of(cell)
}

// The carpet slides the way that it leans, and the wind carries it along.
fn Flight.glide(edit self, lift: Lift, seconds: F64) {
  proved require lift == @lift()

  // The lean is given nothing but the rider's place and the lift of his piece.
  spec heading = old (balance.lean(@lift(), @rider()) * top_speed + @wind())
  claim identical(@velocity, (old @velocity).toward(heading, agility * seconds))
  claim identical(self, Flight { ..old self, velocity: @velocity, position: @position })

  wanted = balance.lean(lift, @rider()) * top_speed + @wind()
  @velocity = @velocity.toward(wanted, agility * seconds)
  @position += @velocity * seconds
}

fn Flight.brush_spires(edit self) {
  claim @trail.yards() == old @trail.yards() and @trail.threads.starts_with(old @trail.threads)
  claim @trail.has_dealt(old @trail.carpet.loose, old @trail.threads.size)
  claim @trail.snipped == old @trail.snipped

  for index, spire in @course.spires {
    contact = Contact.between(@trail.carpet, @position, spire) else continue
    @trail.catch_on(:spire(index), spire_run(contact.edge(), contact.cell))

    // The carpet can't go through the dome, so it slides round it.
    overlap = spire.core() - contact.distance
    if overlap <= 0.0 { continue }
    @position -= contact.inward * overlap
    @velocity -= contact.inward * max(@velocity.dot(contact.inward), 0.0)
  }
}

fn Flight.rise_or_sink(edit self, strength: Int, seconds: Step) {
  proved require @ending is none
  claim identical(self, Flight { ..old self, altitude: @altitude, ending: @ending })
  claim if @ending is some(ending) { (ending == :on_terrace) == old @is_over_terrace() }
  claim if strength < rider_weight {
    has_sunk(old @altitude, @altitude, seconds)
  } else {
    @ending != some(:in_the_streets)
  }

  is_over_terrace = @is_over_terrace()
  is_landing = is_over_terrace and @velocity.length() < landing_speed
  @altitude = altitude_after(@altitude, strength, is_landing, seconds)
  if @altitude == 0.0 {
    @ending = if is_over_terrace { :on_terrace } else { :in_the_streets }
  }
}

// Whether it has lost at least a tenth of the full height a second, give or take a rounding.
spec fn has_sunk(before: F64, after: F64, seconds: F64) -> Bool {
  after == 0.0 or after <= before - 0.1 * seconds + 1e-12
}

fn altitude_after(altitude: F64, strength: Int, is_landing: Bool, seconds: Step) -> F64 {
  proved require 0.0 < altitude <= 1.0
  claim 0.0 <= result <= 1.0
  claim if is_landing or strength < rider_weight {
    has_sunk(altitude, result, seconds)
  } else {
    result > 0.0
  }

  spare_lift = F64(strength - rider_weight) / F64(rider_weight)
  climb = if is_landing {
    -0.7
  } else if spare_lift < 0.0 {
    -0.1 + 0.15 * spare_lift
  } else {
    (min(0.5 + 0.22 * spare_lift, 1.0) - altitude).clamp(-0.1, 0.4)
  }

  (altitude + climb * seconds).clamp(0.0, 1.0)
}
