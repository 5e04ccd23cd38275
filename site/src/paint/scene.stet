// Paints one frame of a flight, from the ground up.
import browser
import ../rules/balance { center_of, lean, stitch_size }
import ../rules/flight { Flight }
import ../rules/forecast { Forecast }
import ../rules/piece { seat_piece }
import ../rules/vector { Vector }
import ./air { paint_gust, paint_lantern }
import ./camera { Camera }
import ./city { paint_city }
import ./light { Light }
import ./marks { paint_marks }
import ./pen { Pen, at }
import ./rider { paint_center_of_lift, paint_rider }
import ./rug { Cloth, Ripple, fill_cells, paint_rug }
import ./sparks { Sparks }
import ./threads { paint_threads }
import ./towers { Outlook, paint_gate, paint_spire, paint_terrace }

// `clock` is in seconds, and only moves the ornaments. Without one they keep still, and there are
// no sparks.
pub fn paint_scene(
  pen: Pen,
  camera: Camera,
  flight: Flight,
  forecast: Forecast?,
  light: Light,
  sparks: Sparks,
  clock: F64?,
) {
  time = clock else 0.0
  paint_city(pen, camera, light, 0.9 - 0.2 * flight.altitude)
  at(pen, camera.to_pixel(Vector {}), () => {
    pen.scale(camera.pixels_per_yard(), camera.pixels_per_yard())
    paint_towers(pen, camera, flight, light, time)
    paint_air(pen, camera, flight, time)
    ripple = Ripple {
      phase: time * 5.0,
      height: if clock is none { 0.0 } else { 0.3 * flight.altitude },
    }

    paint_shadow(pen, flight, ripple)
    paint_threads(pen, flight, time)
    paint_carpet(pen, flight, forecast, ripple)
    if clock is not none { sparks.paint(pen) }
  })
}

// These go from north to south, so that nearer towers stand in front.
fn paint_towers(pen: Pen, camera: Camera, flight: Flight, light: Light, time: F64) {
  course = flight.course
  if camera.sees(course.terrace, 14.0) {
    paint_terrace(pen, course.terrace, outlook_on(course.terrace, camera, light), time)
  }

  for index, spire in course.spires {
    if not camera.sees(spire.place, 11.0) { continue }
    is_caught = flight.trail.is_caught_on(:spire(index))
    paint_spire(pen, spire, outlook_on(spire.place, camera, light), is_caught)
  }

  if camera.sees(course.gate, 16.0) {
    paint_gate(pen, course.gate, outlook_on(course.gate, camera, light))
  }
}

fn outlook_on(place: Vector, camera: Camera, light: Light) -> Outlook {
  Outlook { light, slant: (camera.focus.x - place.x) * 0.009 }
}

fn paint_air(pen: Pen, camera: Camera, flight: Flight, time: F64) {
  for gust in flight.course.gusts {
    if camera.sees(gust.place, 5.0) { paint_gust(pen, gust, time) }
  }

  for lantern in flight.lanterns_left { paint_lantern(pen, lantern, time) }
}

// The shadow closes in on the carpet as it comes down.
fn paint_shadow(pen: Pen, flight: Flight, ripple: Ripple) {
  at(pen, flight.position + Vector { x: 1.6, y: 3.2 } * (flight.altitude + 0.04), () => {
    scale = stitch_size * (1.0 - 0.2 * flight.altitude)
    pen.scale(scale, scale)
    pen.fill_style = "rgb(8 2 20 / {0.55 - 0.25 * flight.altitude})"
    fill_cells(pen, seat_piece(flight.trail.carpet), ripple)
  })
}

fn paint_carpet(pen: Pen, flight: Flight, forecast: Forecast?, ripple: Ripple) {
  lift = flight.lift()
  at(pen, flight.position, () => {
    pen.scale(stitch_size, stitch_size)
    paint_rug(pen, Cloth.of(flight.trail.carpet), ripple)
    if forecast is some(shown) { paint_marks(pen, shown, ripple) }
    paint_center_of_lift(pen, center_of(lift), flight.rider())
    paint_rider(pen, flight.rider(), lean(lift, flight.rider()), flight.velocity / -8.0)
  })
}
