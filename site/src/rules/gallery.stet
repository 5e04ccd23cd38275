// The best rug that the player has brought home from each flight.
import json { Json }
import ./flight { Flight }
import ./grid { Cell, cell_count }
import ./level { Level }
import ./piece { seat_piece }
import ./score { Score, Stars }

// `cells` are the stitches that were under the rider.
pub data Rug { stars: Stars, cells: List<Cell> } where cells.size <= cell_count
pub Rug is Json

// What a flight brings home. Anything that's been cut off is left behind.
pub fn Rug.of(flight: Flight, par: Int) -> Rug {
  claim result.cells == seat_piece(flight.trail.carpet)
  claim result.stars == Score.of(flight, par).stars()

  Rug { stars: Score.of(flight, par).stars(), cells: seat_piece(flight.trail.carpet) }
}

pub data Gallery { rugs: Map<Level, Rug> = Map() }
pub Gallery is Json

// Stars come first, and stitches settle a tie.
fn Rug.rank(self) -> (Int, Int) { (@stars, @cells.size) }

pub fn Gallery.keep_if_best(edit self, level: Level, rug: Rug) {
  // It's kept just when it has a star and beats the one before, and nothing else changes. So a
  // worse flight never costs the player a rug or a star, here or on another course.
  spec is_best = rug.stars > 0
    and if (old @rugs).get(level) is some(best) {
      rug.stars > best.stars or (rug.stars == best.stars and rug.cells.size > best.cells.size)
    } else {
      true
    }

  claim every other: Level {
    @rugs.get(other) == if is_best and other == level { some(rug) } else { (old @rugs).get(other) }
  }

  if rug.stars == 0 { return }
  if @rugs.get(level) is some(best) and best.rank() >= rug.rank() { return }
  @rugs[level] = rug
}

// The flight to offer first: the earliest that hasn't been finished, or else the one to improve on.
pub fn Gallery.suggestion(self) -> Level {
  Level.all.first_where(level => not @rugs.has(level))
    else Level.all.min_by(level => @rugs.get(level)?.stars else 0)
    else Level.palace_gate
}

test "more stars beat more stitches, and a fall isn't kept" {
  var gallery = Gallery {}
  gallery.keep_if_best(:palace_gate, Rug { stars: 0, cells: [1] })
  expect gallery.suggestion() == :palace_gate
  gallery.keep_if_best(:palace_gate, Rug { stars: 1, cells: [1, 2, 3] })
  gallery.keep_if_best(:palace_gate, Rug { stars: 2, cells: [1] })
  gallery.keep_if_best(:palace_gate, Rug { stars: 2, cells: [4, 5] })
  gallery.keep_if_best(:palace_gate, Rug { stars: 1, cells: [1, 2, 3, 4] })
  expect gallery.rugs.get(:palace_gate) == some(Rug { stars: 2, cells: [4, 5] })
  expect gallery.suggestion() == :alleys
}

test "once every flight is finished, the one with the fewest stars is suggested" {
  rugs = Map.of(
    Level.all,
    level => (level, Rug { stars: if level == :simoom { 2 } else { 3 }, cells: [] }),
  )
  expect Gallery { rugs }.suggestion() == :simoom
}
