// Paints the trailing threads. Each yard has the color of the stitch that it was made from.
import browser
import ../rules/balance { spot_of }
import ../rules/dye { Dye }
import ../rules/flight { Flight }
import ../rules/vector { Vector }
import ./pen { Pen, line, stroke }
import ./towers { finial_of }

// A spire's thread takes about this many yards to fall in beside the gate's.
const joining_yards = 6.0

// Where one thread passes the knot numbered `yard`.
fn point(flight: Flight, number: Int, yard: Int, time: F64) -> Vector {
  thread = flight.trail.threads[number]
  knots = flight.trail.knots
  snag = match thread.snag {
    :gate => flight.course.gate
    :spire(index) => finial_of(flight.course.spires[index])
  }

  angle = F64(yard) * 0.45 - time * 1.6 + F64(number) * 2.1
  drift = Vector { x: angle.sin(), y: (angle * 0.8).cos() } * (if number == 0 { 0.18 } else { 0.5 })

  // A snipped thread has fallen off its spire, and lies beside the gate's all the way.
  if not flight.trail.is_running(thread) { return knots[max(yard, 0)] + drift }
  if yard <= thread.first_yard { return snag }
  pull = (-F64(yard - thread.first_yard) / joining_yards).exp()
  knots[yard] + (snag - knots[thread.first_yard]) * pull + drift
}

pub fn paint_threads(pen: Pen, flight: Flight, time: F64) {
  for number, thread in flight.trail.threads {
    if flight.trail.is_running(thread) {
      paint_running_strand(pen, flight, number, time)
    } else {
      paint_snipped_strand(pen, flight, number, time)
    }
  }

  for dye in Dye.all {
    pen.begin_path()
    for stitch in flight.trail.carpet.loose {
      if stitch.dye != dye { continue }
      from = point(flight, stitch.thread, stitch.yard - 1, time)
      to = point(flight, stitch.thread, stitch.yard, time)
      pen.move_to(from.x, from.y)
      pen.line_to(to.x, to.y)
    }

    stroke(pen, dye.color, 0.12)
  }
}

// A pale strand under the colors keeps the dark wools in sight.
fn paint_strand(pen: Pen, points: [Vector]) {
  line(pen, "rgb(255 225 170 / 0.1)", 0.6, points)
  stroke(pen, "#ffeecb", 0.19)
}

// It goes on to the latest hole.
fn paint_running_strand(pen: Pen, flight: Flight, number: Int, time: F64) {
  trail = flight.trail
  var points = List<Vector>()
  for yard in trail.threads[number].first_yard..=trail.yards() {
    points.push(point(flight, number, yard, time))
  }

  latest = trail.carpet.loose.last_where(stitch => stitch.thread == number)
  hole = flight.place_of(spot_of(latest?.cell else trail.threads[number].run.start))
  paint_strand(pen, points)
  line(pen, "#ffeecb", 0.08, [points[points.size - 1], hole])
}

// It's only as long as the stitches that it took.
fn paint_snipped_strand(pen: Pen, flight: Flight, number: Int, time: F64) {
  latest = flight.trail.carpet.loose.last_where(stitch => stitch.thread == number) else return
  var points = List<Vector>()
  for yard in flight.trail.threads[number].first_yard - 1..=latest.yard {
    points.push(point(flight, number, yard, time))
  }

  paint_strand(pen, points)
}
