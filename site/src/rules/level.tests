import ./course { tile }
import ./pilot { show_off, steer_to }
import ./trail { slack }
import ./vector { Vector }

// A route through each chart, as columns and rows. The pilot flies straight from each to the next.
fn route(level: Level) -> List<(Int, Int)> {
  match level {
    :palace_gate => [(5, 17), (3, 12), (7, 6), (5, 1)]
    :alleys => [
      (9, 17), (2, 17), (9, 17), (9, 13), (13, 13), (16, 12), (16, 9), (16, 12), (13, 13), (9, 13),
      (9, 6), (1, 6), (9, 6), (10, 5), (9, 1),
    ]
    :needle => [(7, 21), (12, 21), (7, 21), (7, 16), (6, 11), (9, 6), (7, 1)]
    :simoom => [
      (8, 20), (1, 20), (8, 20), (8, 17), (9, 14), (15, 14), (9, 14), (9, 8), (5, 9), (1, 7),
      (5, 9), (9, 8), (9, 1),
    ]
    :labyrinth => [
      (8, 14), (14, 14), (14, 17), (14, 14), (10, 14), (10, 10), (14, 10), (10, 10), (10, 14),
      (2, 14), (2, 10), (2, 6), (2, 10), (6, 10), (6, 6), (7, 5), (7, 2), (2, 2), (7, 2), (7, 5),
      (7, 6), (10, 6), (14, 6), (10, 6), (9, 5), (10, 2), (14, 2),
    ]
    :dawn => [
      (5, 27), (9, 26), (15, 25), (9, 26), (5, 27), (4, 22), (3, 18), (12, 17), (12, 14), (15, 12),
      (12, 14), (12, 13), (6, 10), (6, 7), (2, 6), (6, 7), (12, 1),
    ]
  }
}

fn flown(level: Level) -> Flight {
  var flight = level.take_off()
  for stop in route(level) {
    goal = Vector { x: F64(stop.0), y: F64(stop.1) } * tile
    while flight.place().distance_to(goal) > 2.0
        and flight.ending is none
        and flight.seconds < 200.0 {
      flight.advance(steer_to(flight, goal))
    }
  }

  for _ in 0..300 { flight.advance(steer_to(flight, flight.course.terrace)) }
  flight
}

test "each flight can be finished with every lantern, and above par" {
  set_time_limit(120s)
  level = each(Level.all)
  flight = flown(level)
  expect flight.ending == some(:on_terrace) and flight.lanterns_left.is_empty()
  expect flight.lift().stitches >= level.par
}

test "the flights come one after another, and none comes after the last" {
  var level = Level.palace_gate, titles: List<Text> = [Level.palace_gate.title]
  while level.next() is some(next) {
    level = next
    titles.push(next.title)
  }

  expect titles == [
    "The Palace Gate", "Lamp Sellers' Alleys", "The Needle's Eye", "The Simoom",
    "The Vizier's Maze", "The Road to Dawn",
  ]
}

test "each carpet starts whole, balanced and clear of the spires" {
  level = each(Level.all)
  var flight = level.take_off()
  for _ in 0..60 { flight.advance(:sit_still) }
  expect flight.lift().stitches == 513 and flight.velocity == Vector {}
  expect flight.trail.threads.size == 1
}

// A thread that began before the first yard was out could never be wound in.
test "no spire can be brushed before the gate's thread has left its slack" {
  course = each(Level.all).course()

  // The carpet's corner is under four yards from its middle, and a step is under one.
  expect course.spires.all(
    spire => spire.place.distance_to(course.gate) > slack + 5.0 + spire.radius
  )
}

test "the flight behind the title unravels and mends the carpet, and never comes down" {
  var flight = Level.palace_gate.take_off()
  for _ in 0..3 {
    while flight.trail.yards() < 55 { flight.advance(show_off(flight)) }
    while flight.trail.yards() > 0 and flight.seconds < 120.0 { flight.advance(show_off(flight)) }
    expect flight.lift().stitches == 513 and flight.ending is none
  }
}

// Tacks north for a minute, into whatever is in the way, and sums up how it went: the most threads
// that were out, the seat, and a checksum of the order in which the stitches left.
fn blunder_through(level: Level) -> (Int, Int, Int) {
  var flight = level.take_off(), most_threads = 0
  for step in 0..3600 {
    flight.advance(:shuffle(Vector { x: if step / 150 % 2 == 0 { -1.0 } else { 1.0 }, y: -1.0 }))
    most_threads = max(most_threads, flight.trail.threads.size)
  }

  var checksum = 0
  for stitch in flight.trail.carpet.loose { checksum = (checksum * 513 + stitch.cell) % 1_000_003 }
  (most_threads, flight.trail.carpet.seat, checksum)
}

// These were recorded before there was a forecast or a snip. Neither may change a flight unasked.
test blunder_through {
  :palace_gate => (4, 158, 688533)
  :alleys      => (5, 72, 983406)
  :needle      => (5, 294, 637629)
  :simoom      => (3, 9, 546154)
  :labyrinth   => (6, 72, 611981)
  :dawn        => (4, 10, 542471)
}
