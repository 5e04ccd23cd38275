// How the carpet leans, which shows in the speed that it takes up.
import random
import ./helpers {
  east, fly, nose_center, on_cut_nose, open_sky, steps_from_seat, tattered_and_cut,
}
import ./pattern

test "a rider on the center of lift hovers, and loses nothing" {
  var flight = open_sky()
  fly(edit flight, :sit_still, 3.0)
  expect flight.position == open_sky().position and flight.lift().stitches == 513
}

test "the carpet slides toward the rider's side, and stops when he levels out" {
  var flight = open_sky()
  fly(edit flight, east, 3.0)
  expect column_of(flight.trail.carpet.seat) == 18 and flight.velocity.x > 8.0
  fly(edit flight, :level_out, 3.0)
  expect flight.velocity.length() < 0.1
}

test "a rider who keeps his seat is overtaken by the center of lift, and the carpet stalls" {
  var flight = open_sky()
  fly(edit flight, :head_for(Vector { y: -3.0 }), 3.0)
  expect flight.velocity.y < -2.0
  fly(edit flight, :sit_still, 90.0)
  expect flight.velocity.length() < 0.3 and flight.ending is none
}

test "after a cut, a rider on his own piece's center of lift doesn't lean" {
  var flight = on_cut_nose(0)
  expect flight.rider().distance_to(nose_center) < 1e-9
  flight.advance(:sit_still)
  expect flight.velocity == Vector {}
}

test "after a cut, the carpet tips as easily as a piece of that size does" {
  var flight = on_cut_nose(3)
  flight.advance(:sit_still)

  // He's 2.4 stitches out of the level zone, and 0.34 × √76 = 2.964 would be a full lean. That asks
  // for 0.8097 × 8.5 yards a second, of which a step takes up 2.6 / 60.
  expect flight.velocity.distance_to(Vector { x: 0.29824 }) < 1e-5
}

test "the lean agrees with a plain model that knows only the rider's piece" (seed: u64) {
  var rng = random.new(seed)
  var flight = tattered_and_cut(edit rng)
  own = steps_from_seat(flight.trail.carpet).keys()
  var total = Vector {}, strength = 0.0
  for cell in own {
    lift = if pattern.medallion[cell] == :gold { 3.0 } else { 1.0 }
    total += Vector { x: F64(cell % 19 - 9), y: F64(cell / 19 - 13) } * lift
    strength += lift
  }

  offset = flight.rider() - total / strength
  share = ((offset.length() - 0.6) / max(0.34 * F64(own.size).sqrt(), 1.0)).clamp(0.0, 1.0)
  flight.advance(:sit_still)
  expect flight.velocity.distance_to(offset.unit() * (share * 8.5 * 2.6 / 60.0)) < 1e-9
}
