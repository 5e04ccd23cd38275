// The one way for the rider to leave his piece.
import ./balance { Perch, spot_of }
import ./grid { all_cells }
import ./piece { lift_of }
import ./trail { Trail }

// On a piece with fewer stitches than this, there's no room to lean.
pub const smallest_piece = 30

// A rider who's marooned on a scrap couldn't steer back to mend it, so he leaps to the nearest
// piece that's worth sitting on, if there is one.
pub fn leap_off_scrap(edit trail: Trail, perch: Perch) {
  claim trail.is_same_but_for_seat(old trail) and trail.carpet.pattern == old trail.carpet.pattern
  claim trail.carpet.seat == old trail.carpet.seat
    or lift_of(old trail.carpet).stitches < smallest_piece <= lift_of(trail.carpet).stitches

  if lift_of(trail.carpet).stitches >= smallest_piece { return }
  seat = trail.carpet.seat
  rider = spot_of(seat) + perch
  woven = all_cells.filter(cell => trail.carpet.is_woven(cell))
  for cell in woven.sorted_by(cell => spot_of(cell).distance_to(rider).ordered_bits()) {
    trail.sit(cell)
    if lift_of(trail.carpet).stitches >= smallest_piece { return }
  }

  trail.sit(seat)
}
