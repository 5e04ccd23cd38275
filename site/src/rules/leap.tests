import ./flight { Flight, hover, start_run }
import ./grid { row_of }
import ./helpers { fly, north, open_sky, over, stitch_at, with_holes }
import ./run { Edge }

// The rider is on the first of this many stitches, and the rest of the first three rows are gone.
fn on_scrap(stitches: Int) -> Flight { with_holes(0, all_cells[stitches..3 * 19]) }

test "he leaps from 29 stitches to the nearest stitch of the larger piece, but stays on 30" {
  var small = on_scrap(29), large = on_scrap(30)
  hover(edit small)
  hover(edit large)
  expect small.trail.carpet.seat == stitch_at(0, 3) and large.trail.carpet.seat == 0
}

test "he leaps past another scrap, and stays where he is if there are only scraps" {
  holes = all_cells.filter(cell => row_of(cell) % 2 == 1)
  var striped = with_holes(4, holes)
  var based = with_holes(4, holes[..3 * 19])
  hover(edit striped)
  hover(edit based)
  expect striped.trail.carpet.seat == 4 and based.trail.carpet.seat == stitch_at(4, 6)
}

test "a rider who's marooned on a scrap leaps clear" {
  // The two domes start runs from both corners of the nose, which meet where he's sitting.
  var flight = over("TO.O\n....\n....\n..G.")
  for _ in 0..600 {
    flight.advance(north)
    woven = 513 - flight.trail.carpet.loose.size
    expect flight.lift().stitches > woven - smallest_piece
  }

  expect flight.trail.threads.map(thread => thread.run.edge) == [Edge.tail, :left, :right]
}

test "a rider on a piece that's too weak, but not a scrap, stays on it and sinks" {
  var flight = open_sky()
  start_run(edit flight, :left, stitch_at(0, 7))
  fly(edit flight, north, 20.0)
  expect flight.ending == some(:in_the_streets) and flight.lift().stitches == 5 * 19
}
