// Turns the player's keys, mouse and finger into steering.
import ./paint/camera { Camera }
import ./rules/balance { stitch_size }
import ./rules/drag { Drag }
import ./rules/flight { Flight, Steering }
import ./rules/helm { Aim, Grip, Helm }
import ./rules/pointing { seat_toward }
import ./rules/vector { Vector }

// A finger slides this many pixels to move the rider by a stitch.
const pixels_per_stitch = 7.0

var helm = Helm()

pub fn steering(flight: Flight) -> Steering {
  if @helm.grip is some(grip) { return :head_for(goal_of(grip.aim, flight)) }
  if @helm.held_keys.is_empty() { return @helm.standing_order }
  var direction = Vector {}
  for code in @helm.held_keys { direction += direction_of(code) else Vector {} }
  :shuffle(direction)
}

fn goal_of(aim: Aim, flight: Flight) -> Vector {
  match aim {
    :finger(finger) => finger.goal
    :mouse(pixel, screen) => {
      place = Camera { focus: flight.place(), screen }.to_place(pixel)
      seat_toward(flight.trail.carpet, (place - flight.position) / stitch_size)
    }
  }
}

pub fn level_out() { @helm.level_out() }
pub fn let_go() { @helm.let_go() }
pub fn reset() { @helm.reset() }

fn direction_of(code: Str) -> Vector? {
  match code {
    "ArrowUp" | "KeyW" => Vector { y: -1.0 }
    "ArrowDown" | "KeyS" => Vector { y: 1.0 }
    "ArrowLeft" | "KeyA" => Vector { x: -1.0 }
    "ArrowRight" | "KeyD" => Vector { x: 1.0 }
    else => none
  }
}

// This hears a key's repeats too, on every screen. One that's pressed outside a flight, or with
// Ctrl, Meta or Alt, is still noted as fresh, so it steers if it repeats once that's over.
pub fn press(key: KeyEvent, is_flying: Bool) {
  if direction_of(key.code) is none { return }
  if not key.repeat { @helm.freshen(key.code) }
  if not is_flying or key.ctrl or key.meta or key.alt { return }
  key.prevent_default()
  @helm.hold_key(key.code)
}

pub fn release(key: KeyEvent) { @helm.release_key(key.code) }

pub fn grab(pointer: PointerEvent, flight: Flight) {
  if pointer.button != 0 { return }
  aim = if pointer.touch { Aim.finger(Drag(flight.rider())) } else { mouse_at(pointer) }
  @helm.grab(Grip { pointer_id: pointer.id, aim })
}

pub fn drag(pointer: PointerEvent, flight: Flight) {
  slide = Vector { x: pointer.dx, y: pointer.dy } / pixels_per_stitch
  aim = match @helm.aim_of(pointer.id) {
    some(:mouse(_, _)) => mouse_at(pointer)
    some(:finger(finger)) => Aim.finger(finger.after(slide, flight.trail.carpet))
    none => return
  }

  @helm.move(Grip { pointer_id: pointer.id, aim })
}

pub fn drop(pointer: PointerEvent, flight: Flight) {
  aim = @helm.aim_of(pointer.id) else return
  @helm.drop(pointer.id, goal_of(aim, flight))
}

fn mouse_at(pointer: PointerEvent) -> Aim {
  :mouse(Vector { x: pointer.x, y: pointer.y }, Vector { x: pointer.width, y: pointer.height })
}
