// How a flight is judged once it's down.
import ./flight { Flight }
import ./piece { seat_piece }

pub data Score { is_home: Bool, has_every_lantern: Bool, meets_par: Bool }

// Only the stitches that are connected to the rider's seat count toward par.
pub fn Score.of(flight: Flight, par: Int) -> Score {
  claim result.is_home == (flight.ending == some(:on_terrace))
  claim result.has_every_lantern
    == (result.is_home and flight.lanterns_held() == flight.course.lanterns.size)
  claim result.meets_par == (result.is_home and seat_piece(flight.trail.carpet).size >= par)

  is_home = flight.ending == some(:on_terrace)
  Score {
    is_home,
    has_every_lantern: is_home and flight.lanterns_left.is_empty(),
    meets_par: is_home and flight.lift().stitches >= par,
  }
}

pub type Stars = Int where 0 <= it <= 3

pub fn Score.stars(self) -> Stars {
  claim result == [@is_home, @has_every_lantern, @meets_par].count(is_met => is_met)

  Int(@is_home) + Int(@has_every_lantern) + Int(@meets_par)
}

// Giving up at the gate with a whole carpet earns nothing.
pub proof fn only_the_terrace_earns_stars(flight: Flight, par: Int) {
  claim (Score.of(flight, par).stars() > 0) == (flight.ending == some(:on_terrace))
}
