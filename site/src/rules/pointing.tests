import random
import ./balance { lean, spot_of }
import ./flight { usual_stride, walk }
import ./helpers {
  any_direction, distance_to_stitch, nose_center, on_cut_nose, open_sky, pointing_at, ring_of,
  steps_from_seat, stitch_at, tattered, with_run, without,
}
import ./run { Edge }

test "pointing off the carpet picks the edge in that direction" {
  carpet = open_sky().trail.carpet
  expect seat_toward(carpet, Vector { x: 3.0, y: -4.0 }) == Vector { x: 3.0, y: -4.0 }
  edge = seat_toward(carpet, Vector { x: 200.0, y: -100.0 })
  expect 9.0 < edge.x < 9.5 and edge.y.is_near(edge.x / -2.0, 0.001)
}

test "after a cut, pointing off the carpet goes by the direction from his own piece's center" {
  edge = seat_toward(on_cut_nose(0).trail.carpet, nose_center + Vector { x: 200.0 })
  expect 9.0 < edge.x < 9.5 and edge.y.is_near(nose_center.y, 1e-9)
}

test "pointing across a cut leans the carpet that way, and not along the cut" {
  var flight = on_cut_nose(0)
  pointer = nose_center + Vector { x: 1.0, y: 1.0 } * each(8.0, 200.0)
  for _ in 0..60 {
    walk(edit flight, pointing_at(flight, pointer), nose_center, usual_stride)
  }

  tip = lean(flight.lift(), flight.rider())
  expect tip.y > 0.5 and tip.x.is_near(tip.y, 1e-9)
}

test "pointing out through a gap's open end takes him to the nearest place, at its mouth" {
  (edge, side, column) = each((Edge.left, -1.0, 0), (Edge.right, 1.0, 18))

  // The gap takes rows 10 to 14, and the ring is over row 11.
  var flight = with_run(edge, 12, 60)
  pointer = spot_of(stitch_at(9, 11)) + Vector { x: 60.0 * side }
  for _ in 0..120 { flight.advance(pointing_at(flight, pointer)) }
  expect flight.trail.carpet.seat == stitch_at(column, 9) and flight.velocity.x * side > 8.0
}

test "pointing picks the last of his piece on the way, or else the nearest place on it" (
  seed: u64,
) {
  var rng = random.new(seed)
  direction = any_direction(edit rng)
  across = Vector { x: -direction.y, y: direction.x }

  // It has a gap too, from a little behind its middle and out in that direction.
  flight = without(tattered(edit rng), cell => {
    spot_of(cell).dot(across).abs() < 2.5 and spot_of(cell).dot(direction) > -4.0
  })

  own = steps_from_seat(flight.trail.carpet).keys()
  for _ in 0..5 {
    pointer = direction * 25.0 * rng.float() + Vector { x: rng.normal(), y: rng.normal() } * 2.0
    picked = seat_toward(flight.trail.carpet, pointer)
    expect is_on(own, picked)

    way = List.filled_by(1001, step => ring_of(flight).toward(pointer, F64(step) / 1000.0))
    least = own.map(cell => distance_to_stitch(pointer, cell)).min() else panic("he has a seat")
    is_nearest = picked.distance_to(pointer).is_near(least, 0.001)
    detour = ring_of(flight).distance_to(picked) + picked.distance_to(pointer)
    is_on_the_way = detour.is_near(ring_of(flight).distance_to(pointer), 1e-9)

    // The way is looked at in a hundred steps, so a sliver of a stitch on it may not count.
    last_solid = way.chunks(13).list().last_where(places => places.all(place => is_on(own, place)))
    if last_solid is some(places) {
      expect is_on_the_way and picked.distance_to(pointer) <= places[0].distance_to(pointer)
    } else {
      expect is_nearest or is_on_the_way
    }
  }
}
