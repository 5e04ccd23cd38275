// How a flight is judged once it's down.
import ./flight { Flight }

pub data Score { is_home: Bool, has_every_lantern: Bool, meets_par: Bool }

// Only the stitches that are connected to the rider's seat count toward par.
pub fn Score.of(flight: Flight, par: Int) -> Score {
  is_home = flight.ending == some(:on_terrace)
  Score {
    is_home,
    has_every_lantern: is_home and flight.lanterns_left.is_empty(),
    meets_par: is_home and flight.lift().stitches >= par,
  }
}

pub type Stars = Int where 0 <= it <= 3

pub fn Score.stars(self) -> Stars { Int(@is_home) + Int(@has_every_lantern) + Int(@meets_par) }

// Giving up at the gate with a whole carpet earns nothing.
pub proof fn only_the_terrace_earns_stars(flight: Flight, par: Int) {
  claim (Score.of(flight, par).stars() > 0) == (flight.ending == some(:on_terrace))
}
