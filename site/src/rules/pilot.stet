// A rider who steers by himself. He flies behind the title, and tries out the courses in tests.
import ./balance { center_of }
import ./flight { Flight, Steering }
import ./vector { Vector }

// Sits wherever will bring the carpet to `goal`, allowing for the wind and for its own speed.
pub fn steer_to(flight: Flight, goal: Vector) -> Steering {
  wanted = ((goal - flight.place()) * 1.5).at_most(6.0)
  push = wanted * 2.0 - flight.velocity - flight.wind()
  :head_for(center_of(flight.lift()) + push)
}

// Flies out along a winding path and back again, over and over.
pub fn show_off(flight: Flight) -> Steering {
  out = 30.0 * (1.0 - (flight.seconds * 0.2).cos())
  steer_to(flight, flight.course.gate + Vector { x: 3.0 * (out * 0.2).sin(), y: -3.5 - out })
}
