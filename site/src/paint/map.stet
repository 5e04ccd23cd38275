// Paints the whole course in small, with the thread on it.
import browser
import ../rules/course { terrace_radius, tile }
import ../rules/flight { Flight }
import ../rules/vector { Vector }
import ./palette { stone }
import ./pen { Pen, box, disc, line, ring }

const margin = 6.0

// The map shrinks to keep a carpet that strays from the course in sight, but not to fit the
// circle that's `sinks_in` yards round it.
pub fn paint_map(pen: Pen, size: Vector, flight: Flight, sinks_in: Int) {
  (course, place) = (flight.course, flight.place())
  low = Vector { x: min(place.x, 0.0), y: min(place.y, 0.0) }
  high = Vector { x: max(place.x, course.size.x), y: max(place.y, course.size.y) }
  scale = min(size.x / (high.x - low.x + margin * 2.0), size.y / (high.y - low.y + margin * 2.0))
  corner = size / 2.0 - low.toward(high, 0.5) * scale
  pen.translate(corner.x, corner.y)
  pen.scale(scale, scale)

  for gust in course.gusts {
    // The squares overlap, so that no seams show.
    side = tile + 1.0
    box(pen, "#3d3760", gust.place.x - side / 2.0, gust.place.y - side / 2.0, side, side)
  }

  for spire in course.spires {
    disc(pen, "#35bfc0", spire.place.x, spire.place.y, spire.radius)
  }

  box(pen, stone, course.gate.x - 4.0, course.gate.y, 8.0, 3.0)
  disc(pen, "#1c7a58", course.terrace.x, course.terrace.y, terrace_radius)
  ring(pen, "#f6ead0", 1.2, course.terrace, terrace_radius)
  line(pen, "#f6ead0", 0.9, flight.trail.knots + [place])
  for lantern in flight.lanterns_left { disc(pen, "#ffb03c", lantern.x, lantern.y, 2.4) }
  box(pen, "#ffffff", place.x - 3.0, place.y - 3.8, 6.0, 7.6)
  box(pen, "#e0314b", place.x - 2.2, place.y - 3.0, 4.4, 6.0)
  if sinks_in > 0 { ring(pen, "#ff9a8c", 2.0 / scale, place, F64(sinks_in)) }
}
