import random
import ./balance { cell_under }
import ./grid { all_cells, column_of, row_of }
import ./helpers { any_direction, place_on_piece, tattered, with_holes }

const pixel = 1.0 / 7.0

fn carpet_without(seat: Cell, is_hole: fn(Cell) -> Bool) -> Carpet {
  with_holes(seat, all_cells.filter(is_hole)).trail.carpet
}

fn Drag.after_many(self, count: Int, slide: Vector, carpet: Carpet) -> Drag {
  var drag = self
  for _ in 0..count { drag = drag.after(slide, carpet) }
  drag
}

test "a drag to a place on his piece sends him there, in any number of slides" (seed: u64) {
  var rng = random.new(seed)
  carpet = tattered(edit rng).trail.carpet
  (from, to) = (place_on_piece(carpet, edit rng), place_on_piece(carpet, edit rng))
  count = 1 + rng.below(200)
  drag = Drag(from).after_many(count, (to - from) / F64(count), carpet)
  expect drag.goal.distance_to(to) < 1e-9
}

test "a slide to a hole, or off his piece, picks the place that the mouse would" (seed: u64) {
  var rng = random.new(seed)
  carpet = tattered(edit rng).trail.carpet
  (from, slide) = (place_on_piece(carpet, edit rng), any_direction(edit rng) * 30.0 * rng.float())
  expect Drag(from).after(slide, carpet).goal == seat_toward(carpet, from + slide)
}

// A gap five rows wide, from the left edge. From row 4 it's north of the ring, from row 11 it's
// under it, and from row 18 it's south of it.
fn with_gap(first_row: Int, rider: Vector) -> Carpet {
  seat = cell_under(rider) else panic("he's off the carpet")
  carpet_without(seat, cell => {
    first_row <= row_of(cell) < first_row + 5 and column_of(cell) < 14
  })
}

test "a drag crosses a gap either way, though it wobbles" {
  (first_row, down, x) = (each(4, 11, 18), each(1.0, -1.0), each(-4.0, -9.3))
  middle = spot_of((first_row + 2) * 19).y
  var drag = Drag(Vector { x, y: middle - 3.0 * down })
  carpet = with_gap(first_row, drag.goal)
  for count in 0..6 * 7 {
    drag = drag.after(Vector { y: down * pixel }, carpet)
    drag = drag.after(Vector { x: if count % 2 == 0 { -pixel } else { pixel } }, carpet)
  }

  expect drag.goal.distance_to(Vector { x, y: middle + 3.0 * down }) < 1e-9
}

test "a drag crosses a gap's open end, though it keeps drifting off the carpet's edge" {
  (first_row, down) = (each(4, 11, 18), each(1.0, -1.0))
  middle = spot_of((first_row + 2) * 19).y
  var drag = Drag(Vector { x: -9.4, y: middle - 3.0 * down })
  carpet = with_gap(first_row, drag.goal)
  slides = each(
    [Vector { x: -0.3, y: down }, Vector { x: -0.3, y: down }],
    [Vector { y: 2.0 * down }, Vector { x: -0.6 }],
  )

  for _ in 0..35 {
    for slide in slides { drag = drag.after(slide * pixel, carpet) }
  }

  expect drag.goal.x < -9.0 and (drag.goal.y - middle) * down > 2.5
}

test "a drag that turns inward near a gap's open end still comes out on the far side" {
  (first_row, down, inward) = (each(4, 7, 11, 18), each(1.0, -1.0), each(1.0, 2.0, 4.0))
  middle = spot_of((first_row + 2) * 19).y
  from = Vector { x: -9.0, y: middle - 3.0 * down }
  carpet = with_gap(first_row, from)
  nearly_across = Drag(from).after_many(5 * 7, Vector { y: down * pixel }, carpet)
  drag = nearly_across.after_many(7, Vector { x: inward, y: down } * pixel, carpet)
  expect (drag.goal.y - middle) * down > 2.5
}

test "a wobbling drag crosses a gap from the nose too" {
  carpet = carpet_without(0, cell => row_of(cell) < 20 and 2 <= column_of(cell) < 7)
  var drag = Drag(Vector { x: -2.0, y: -8.0 })
  for count in 0..6 * 7 {
    drag = drag.after(Vector { x: -pixel }, carpet)
    drag = drag.after(Vector { y: if count % 2 == 0 { -pixel } else { pixel } }, carpet)
  }

  expect drag.goal.distance_to(Vector { x: -8.0, y: -8.0 }) < 1e-9
}

test "he follows a finger along a gap, and answers at once when it turns back from the mouth" {
  first_row = each(4, 11, 18)
  beside = spot_of((first_row - 1) * 19 + 9)
  carpet = with_gap(first_row, beside)
  in_gap = Drag(beside).after_many(7, Vector { y: pixel }, carpet)
  at_mouth = in_gap.after_many(300, Vector { x: -pixel }, carpet)
  expect at_mouth.goal.x < -8.0
  expect at_mouth.after_many(35, Vector { x: pixel }, carpet).goal.x > at_mouth.goal.x + 2.0
}

test "nothing is stored up past an edge that has unraveled or been cut" (seed: u64) {
  var rng = random.new(seed)

  // His piece is a corner of the carpet. The rest of its rows are gone, and the others are cut off.
  (width, length) = (rng.between(6, 19), rng.between(6, 27))
  carpet = carpet_without(0, cell => {
    row_of(cell) == length or (row_of(cell) < length and column_of(cell) >= width)
  })

  (outward, count) = (any_direction(edit rng), 1 + rng.below(60))
  pushed =
    Drag(place_on_piece(carpet, edit rng)).after_many(count, outward * 60.0 / F64(count), carpet)
  back = (spot_of(2 * 19 + 2) - pushed.goal).at_most(pixel)
  expect pushed.after(back, carpet).goal.distance_to(pushed.goal + back) < 1e-9
}

test "nothing is stored up over a corner that has gone" {
  carpet = carpet_without(512, cell => row_of(cell) < 5 and column_of(cell) < 14)
  pushed = Drag(Vector {}).after_many(300, Vector { y: -pixel }, carpet)
  back = pushed.after(Vector { y: 1.0 }, carpet)
  expect back.goal.distance_to(pushed.goal + Vector { y: 1.0 }) < 1e-9
}

test "nothing is stored up by a drag that leaves through a gap's open end" {
  carpet = with_gap(4, Vector {})
  outward = Vector { x: -1.0, y: -1.0 }.unit()
  pushed = Drag(Vector {}).after_many(300, outward * pixel, carpet)
  pixels = each(1, 35, 70)
  back = pushed.after_many(pixels, outward * -pixel, carpet)
  expect back.goal.distance_to(pushed.goal - outward * F64(pixels) * pixel) < 1e-9
}
