// Where a finger's drag sends the rider.
import ./flight { Flight }
import ./vector { Vector }

pub type Drag { pub readonly goal: Vector }

pub fn Drag.new(from: Vector) -> Drag { Drag { goal: from } }

// The slide is in stitches.
pub fn Drag.after(self, slide: Vector, flight: Flight) -> Drag {
  Drag(flight.seat_toward(@goal + slide))
}
