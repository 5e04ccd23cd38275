// What a spire does to a carpet that touches it.
import random
import ./course { Course }
import ./flight { Flight, brush, hover, shift, with_carpet }
import ./grid { all_cells, row_of }
import ./helpers {
  cut_across, fly, north, open_sky, over, south, steps_from_seat, stitch_at, tattered_and_cut,
}
import ./pattern
import ./run { spire_run }

fn edges_running(flight: Flight) -> List<Text> {
  flight.trail.threads.map(thread => thread.run.edge.name)
}

fn edges_after_flying(direction: Vector) -> List<Text> {
  var flight = over("T..o...\n.......\n.......\no.....o\n...G...\n.......\n...o...")
  fly(edit flight, :shuffle(direction), 2.5)
  edges_running(flight)
}

test "a spire starts a run from the edge that brushes it" {
  expect edges_after_flying(Vector { x: -1.0 }) == ["tail", "left"]
  expect edges_after_flying(Vector { x: 1.0 }) == ["tail", "right"]
  expect edges_after_flying(Vector { y: -1.0 }) == ["tail", "nose"]
  expect edges_after_flying(Vector { y: 1.0 }) == ["tail", "tail"]
}

test "a spire that's passed with room to spare starts nothing" {
  var flight = over("To.o\n....\n....\n..G.")
  fly(edit flight, north, 4.0)
  expect flight.place().y < -5.0 and edges_running(flight) == ["tail"]
}

test "each spire that's brushed holds a thread of its own, from the stitch that touched it" {
  // The carpet sits between the first and the last, which are level with rows 9 and 17.
  spires = [Vector { x: -3.6, y: -1.0 }, Vector { y: 30.0 }, Vector { x: 3.6, y: 1.0 }].map(
    place => Spire { place, radius: 1.5 }
  )
  var flight = Flight(Course { ..open_sky().course, gate: Vector {}, spires }, pattern.medallion)
  hover(edit flight)
  expect flight.trail.threads[1..].map(thread => (thread.snag, thread.run)) == [
    (:spire(0), spire_run(:left, stitch_at(0, 9))),
    (:spire(2), spire_run(:right, stitch_at(18, 17))),
  ]
}

test "a spire that brushes the edge of a cut starts its run there, and not beyond the cut" {
  // Rows 12 to 16 are gone, and the spire touches the middle of row 11, on the rider's side.
  gap = all_cells.filter(cell => 12 <= row_of(cell) <= 16)
  spires = [Spire { place: Vector { y: 0.9 }, radius: 1.5 }]
  var flight =
    with_carpet(Flight(Course { ..open_sky().course, spires }, pattern.medallion), 0, gap)
  hover(edit flight)
  expect edges_running(flight) == ["tail", "tail"]
  expect flight.trail.carpet.loose.last()?.cell == some(stitch_at(11, 11))
}

test "a spire's thread comes from where it touched the carpet, whatever its shape" (seed: u64) {
  var rng = random.new(seed)
  var flight = tattered_and_cut(edit rng)
  own = steps_from_seat(flight.trail.carpet).keys()
  if own.size == 1 { return }

  // It overlaps some stitch of the rider's piece, from any side.
  aside = Vector { x: rng.float() - 0.5, y: rng.float() - 0.5 }.unit() * 1.4
  touched = flight.place_of(spot_of(own[rng.below(own.size)]))
  spire = Spire { place: touched + aside, radius: 1.5 }
  before = copy flight
  brush(edit flight, spire)

  // Two stitches each way from one that it touches is under three quarters of a yard.
  [taken] = flight.trail.carpet.loose[before.trail.carpet.loose.size..] else panic("it takes one")
  expect before.place_of(spot_of(taken.cell)).distance_to(spire.place) < spire.radius + 0.75
}

test "a piece that's cut off touches no spire" {
  // The spire overlaps the last two rows, and nothing else.
  (nose, tail) = (cut_across(4, 0).trail.carpet, cut_across(4, 512).trail.carpet)
  spire = Spire { place: Vector { y: 4.4 }, radius: 1.5 }
  expect Contact.between(tail, Vector {}, spire)?.cell == some(stitch_at(9, 26))
  expect Contact.between(nose, Vector {}, spire) is none
}

test "a spire stops a carpet that flies straight at it, and backing away frees its thread" {
  var flight = over("TO\n..\n..\n..\n.G")
  fly(edit flight, north, 6.0)
  expect flight.place().y > 3.0 and flight.trail.threads.size == 2
  fly(edit flight, south, 2.5)
  expect flight.trail.threads.size == 1
}

test "backing past a spire holds its thread until the carpet is clear, and then lets go once" {
  var flight = over("T...\n....\n.O..\n....\n....\n..G.")
  fly(edit flight, north, 3.0)
  var counts: List<Int> = [flight.trail.threads.size]
  while flight.trail.yards() > 0 {
    flight.advance(south)
    if counts.last() != some(flight.trail.threads.size) { counts.push(flight.trail.threads.size) }
  }

  expect counts == [2, 1]
}

test "a carpet that's pressed against a spire slides off it, and isn't held by its own notch" {
  var flight = over("T...\no...\n...G")
  while flight.trail.threads.size == 1 { flight.advance(:shuffle(Vector { x: -1.0 })) }
  fly(edit flight, south, 5.0)
  expect flight.trail.threads.size == 2 and flight.place().y > 20.0
}

test "a row of spires is a wall, wherever it's flown into" {
  var flight = over("T......\nooooooo\n.......\n.......\n...G...")
  shift(edit flight, Vector { x: each(0.0, 1.0, 2.0, 2.5) })
  fly(edit flight, north, 8.0)
  expect flight.place().y > 5.0
}
