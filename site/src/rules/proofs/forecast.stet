// What a forecast has to say, in the plainest terms.
part of forecast

// This is the plain way to look a yard ahead, which searches for the rider's piece each time. Its
// result is optional only so that a spec may call it.
fn one_yard_on(trail: Trail, perch: Perch) -> Trail? {
  var next = trail
  next.pay_out(next.last_knot())
  if lift_of(next.carpet).stitches < smallest_piece <= lift_of(trail.carpet).stitches {
    leap_off_scrap(edit next, perch)
  }

  next
}

spec fn is_one_yard_on(after: Trail, before: Trail, perch: Perch) -> Bool {
  opaque
  one_yard_on(before, perch) is some(next) and identical(next, after)
}

spec fn yards_on(trail: Trail, perch: Perch, yards: Int) -> Trail {
  if yards <= 0 {
    trail
  } else {
    one_yard_on(yards_on(trail, perch, yards - 1), perch) else trail
  }
}

spec fn carpet_in(trail: Trail, perch: Perch, yards: Int) -> Carpet {
  yards_on(trail, perch, yards).carpet
}

// Whether `found` is the first of this many yards that does it, or is none if none does.
spec fn is_first(found: Int?, yards: Int, does_it: fn(Int) -> Bool) -> Bool {
  (if found is some(first) { 0 <= first < yards })
    and every yard in 0..=(found else yards - 1) { does_it(yard) == (some(yard) == found) }
}

spec fn are_taken_between(cells: [Cell], before: Carpet, after: Carpet) -> Bool {
  every cell: Cell {
    cells.has(cell) == (before.is_woven(cell) and not after.is_woven(cell))
  }
}

spec fn cuts(before: Carpet, after: Carpet) -> Bool {
  opaque
  tally_of(after).connected <= tally_of(before).connected - 8
    and tally_of(after).cut_off >= tally_of(before).cut_off + 8
}

spec fn is_uncut_for(trail: Trail, perch: Perch, yards: Int) -> Bool {
  every yard in 1..=yards {
    not cuts(carpet_in(trail, perch, yard - 1), carpet_in(trail, perch, yard))
  }
}

// Whether this is a cut, and has just the stitches that go from his piece but stay in the carpet.
spec fn Cut.is_between(self, before: Carpet, after: Carpet) -> Bool {
  opaque
  cuts(before, after)
    and has_no_repeats(@stitches)
    and (every cell: Cell {
      @stitches.has(cell)
        == (seat_piece(before).has(cell)
          and after.is_woven(cell)
          and not seat_piece(after).has(cell))
    })
    and @takes_stronger_part
      == (@stitches.sum(cell => after.pattern[cell].lift) > lift_of(after).strength)
}

spec fn is_first_cut(cut: Cut?, trail: Trail, perch: Perch, within: Int) -> Bool {
  first = cut else return is_uncut_for(trail, perch, within)
  1 <= first.yards <= within
    and is_uncut_for(trail, perch, first.yards - 1)
    and first.is_between(
      carpet_in(trail, perch, first.yards - 1),
      carpet_in(trail, perch, first.yards),
    )
}
