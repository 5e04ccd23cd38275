// The flight that's under way.
import ./controls
import ./rules/flight { tick }
import ./rules/level { Level }

pub var level = Level.palace_gate
pub var flight = Level.palace_gate.take_off()

// Moves the flight on by one frame, in steps of no more than a tick.
pub fn advance(seconds: F64) {
  steps = (seconds / tick).round().to_int_clamped(1)
  for _ in 0..steps {
    @flight.advance(controls.steering(), seconds: seconds / F64(steps))
  }
}
