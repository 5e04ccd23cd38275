// Turns the player's keys into steering.
import ./rules/flight { Steering }
import ./rules/vector { Vector }

// These are physical keys, so W, A, S and D work on any layout, and with Shift held.
var held_keys = Set<Text>()

// What the rider goes on doing while nothing is held.
var standing_order = Steering.sit_still

fn direction_of(code: Str) -> Vector? {
  match code {
    "ArrowUp" | "KeyW" => Vector { y: -1.0 }
    "ArrowDown" | "KeyS" => Vector { y: 1.0 }
    "ArrowLeft" | "KeyA" => Vector { x: -1.0 }
    "ArrowRight" | "KeyD" => Vector { x: 1.0 }
    else => none
  }
}

pub fn steering() -> Steering {
  if @held_keys.is_empty() { return @standing_order }
  var direction = Vector {}
  for code in @held_keys { direction += direction_of(code) else Vector {} }
  :shuffle(direction)
}

pub fn press(key: KeyEvent) {
  if key.ctrl or key.meta or key.alt { return }
  if key.code == "Space" {
    key.prevent_default()
    level_out()
  } else if direction_of(key.code) is not none {
    key.prevent_default()
    @held_keys.add(key.code)
    @standing_order = :sit_still
  }
}

pub fn release(key: KeyEvent) { @held_keys.swap_remove(key.code) }

pub fn level_out() { @standing_order = :level_out }
