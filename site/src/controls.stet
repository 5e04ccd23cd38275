// Turns the player's keys, mouse and finger into steering.
import ./paint/camera { Camera }
import ./rules/balance { stitch_size }
import ./rules/drag { Drag }
import ./rules/flight { Flight, Steering }
import ./rules/vector { Vector }

// A finger slides this many pixels to move the rider by a stitch.
const pixels_per_stitch = 7.0

// A mouse points at where the rider should sit. A finger would hide him, so it drags him from
// anywhere on the screen.
type Aim = mouse(pixel: Vector, screen: Vector) | finger(Drag)
data Grip { pointer_id: Int, aim: Aim }

var grip: Grip? = none

// These are physical keys, so W, A, S and D work on any layout, and with Shift held.
var held_keys = Set<Text>()

// Only a key that's been pressed since the last Level out may steer.
var fresh_keys = Set<Text>()

// What the rider goes on doing while nothing is held.
var standing_order = Steering.sit_still

pub fn steering(flight: Flight) -> Steering {
  if @grip is some(grip) { return :head_for(goal_of(grip.aim, flight)) }
  if @held_keys.is_empty() { return @standing_order }
  var direction = Vector {}
  for code in @held_keys { direction += direction_of(code) else Vector {} }
  :shuffle(direction)
}

fn goal_of(aim: Aim, flight: Flight) -> Vector {
  match aim {
    :finger(finger) => finger.goal
    :mouse(pixel, screen) => {
      place = Camera { focus: flight.place(), screen }.to_place(pixel)
      flight.seat_toward((place - flight.position) / stitch_size)
    }
  }
}

pub fn level_out() {
  let_go()
  @fresh_keys = Set<Text>()
  @standing_order = :level_out
}

// Forgets what's held down. A standing order stays.
pub fn let_go() {
  @grip = none
  @held_keys = Set<Text>()
}

pub fn reset() {
  let_go()
  @standing_order = :sit_still
}

fn direction_of(code: Str) -> Vector? {
  match code {
    "ArrowUp" | "KeyW" => Vector { y: -1.0 }
    "ArrowDown" | "KeyS" => Vector { y: 1.0 }
    "ArrowLeft" | "KeyA" => Vector { x: -1.0 }
    "ArrowRight" | "KeyD" => Vector { x: 1.0 }
    else => none
  }
}

pub fn press(key: KeyEvent) {
  if key.ctrl or key.meta or key.alt or direction_of(key.code) is none { return }
  key.prevent_default()

  // A repeat isn't fresh steering, so it doesn't end an order that was given since the press.
  if @held_keys.has(key.code) or not @fresh_keys.has(key.code) { return }
  @held_keys.add(key.code)
  @standing_order = :sit_still
}

// Tells a press from its repeats. A dialog hears its own keys, so each one has to call this too.
pub fn notice(key: KeyEvent) {
  if not key.repeat { @fresh_keys.add(key.code) }

  // The browser would act on each repeat of these, and so undo what the press did.
  if key.repeat and key.key is "Escape" | "Enter" { key.prevent_default() }
}

pub fn release(key: KeyEvent) { @held_keys.swap_remove(key.code) }

// Only the first pointer to come down steers.
pub fn grab(pointer: PointerEvent, flight: Flight) {
  if @grip is not none or pointer.button != 0 { return }
  aim = if pointer.touch { Aim.finger(Drag(flight.rider())) } else { mouse_at(pointer) }
  @grip = Grip { pointer_id: pointer.id, aim }
  @standing_order = :sit_still
}

pub fn drag(pointer: PointerEvent, flight: Flight) {
  slide = Vector { x: pointer.dx, y: pointer.dy } / pixels_per_stitch
  aim = match aim_of(pointer) {
    some(:mouse(_, _)) => mouse_at(pointer)
    some(:finger(finger)) => Aim.finger(finger.after(slide, flight))
    none => return
  }

  @grip = Grip { pointer_id: pointer.id, aim }
}

// The rider goes on to where he was last sent, so a click is enough to move him.
pub fn drop(pointer: PointerEvent, flight: Flight) {
  aim = aim_of(pointer) else return
  @standing_order = :head_for(goal_of(aim, flight))
  @grip = none
}

fn aim_of(pointer: PointerEvent) -> Aim? {
  if @grip is some(grip) and grip.pointer_id == pointer.id { grip.aim } else { none }
}

fn mouse_at(pointer: PointerEvent) -> Aim {
  :mouse(Vector { x: pointer.x, y: pointer.y }, Vector { x: pointer.width, y: pointer.height })
}
