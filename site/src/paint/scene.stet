// Paints one frame of a flight, from the ground up.
import browser
import ../rules/balance { center_of, lean, stitch_size }
import ../rules/flight { Flight }
import ../rules/piece { seat_piece }
import ../rules/vector { Vector }
import ./camera { Camera }
import ./pen { Pen, at, box }
import ./rider { paint_center_of_lift, paint_rider }
import ./rug { Ripple, fill_cells, paint_rug }
import ./threads { paint_threads }

// `clock` is in seconds, and only moves the ornaments. Without one, they keep still.
pub fn paint_scene(pen: Pen, camera: Camera, flight: Flight, clock: F64?) {
  time = clock else 0.0
  box(pen, "#2a1f4a", 0.0, 0.0, camera.screen.x, camera.screen.y)
  at(pen, camera.to_pixel(Vector {}), () => {
    pen.scale(camera.zoom(), camera.zoom())
    ripple = Ripple {
      phase: time * 5.0,
      height: if clock is none { 0.0 } else { 0.3 * flight.altitude },
    }

    paint_shadow(pen, flight, ripple)
    paint_threads(pen, flight, time)
    paint_carpet(pen, flight, ripple)
  })
}

// The shadow closes in on the carpet as it comes down.
fn paint_shadow(pen: Pen, flight: Flight, ripple: Ripple) {
  at(pen, flight.position + Vector { x: 1.6, y: 3.2 } * (flight.altitude + 0.04), () => {
    scale = stitch_size * (1.0 - 0.2 * flight.altitude)
    pen.scale(scale, scale)
    pen.fill_style = "rgb(8 2 20 / {0.55 - 0.25 * flight.altitude})"
    fill_cells(pen, seat_piece(flight.trail.carpet), ripple)
  })
}

fn paint_carpet(pen: Pen, flight: Flight, ripple: Ripple) {
  lift = flight.lift()
  at(pen, flight.position, () => {
    pen.scale(stitch_size, stitch_size)
    paint_rug(pen, flight.trail.carpet, ripple)
    paint_center_of_lift(pen, center_of(lift), flight.rider())
    paint_rider(pen, flight.rider(), lean(lift, flight.rider()), flight.velocity / -8.0)
  })
}
