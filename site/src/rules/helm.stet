// Which is in charge of the rider: the keys, a pointer, or an order that he was left with.
import ./drag { Drag }
import ./flight { Steering }
import ./vector { Vector }

// A mouse points at where the rider should sit. A finger would hide him, so it drags him from
// anywhere on the screen.
pub type Aim = mouse(pixel: Vector, screen: Vector) | finger(Drag)
pub data Grip { pointer_id: Int, aim: Aim }

pub type Helm {
  pub readonly grip: Grip? = none,
  // These are physical keys, so W, A, S and D work on any layout, and with Shift held.
  pub readonly held_keys: Set<Text> = Set(),
  // Only a key that's been pressed since the last Level out or grab may steer.
  fresh_keys: Set<Text> = Set(),
  // What the rider goes on doing while nothing is held.
  pub readonly standing_order: Steering = :sit_still,
}
  // Only one is in charge, so no other is waiting to come back when it's let go.
  claim @grip is none or @held_keys.is_empty()
  claim @standing_order is :sit_still or (@grip is none and @held_keys.is_empty())

pub fn Helm.new() -> Helm { Helm {} }

// Takes note of a key's press, as against its repeats.
pub fn Helm.freshen(edit self, code: Str) {
  claim identical(self, Helm { ..old self, fresh_keys: @fresh_keys })
  claim every key: Text {
    @fresh_keys.has(key) == (key == code or (old @fresh_keys).has(key))
  }

  @fresh_keys.add(code)
}

// This is called for a key's repeats too. A key that isn't fresh has been taken over from, so its
// repeats do nothing.
pub fn Helm.hold_key(edit self, code: Str) {
  claim if (old @fresh_keys).has(code) {
    every key: Text {
      @held_keys.has(key) == (key == code or (old @held_keys).has(key))
    }
  } else {
    identical(self, old self)
  }

  claim identical(@fresh_keys, old @fresh_keys)

  if not @fresh_keys.has(code) { return }
  @grip = none
  @held_keys.add(code)
  @standing_order = :sit_still
}

pub fn Helm.release_key(edit self, code: Str) {
  claim identical(self, Helm { ..old self, held_keys: @held_keys })
  claim every key: Text {
    @held_keys.has(key) == (key != code and (old @held_keys).has(key))
  }

  @held_keys.swap_remove(code)
}

// While one pointer steers, another is ignored.
pub fn Helm.grab(edit self, grip: Grip) {
  claim if old @grip is none {
    identical(@grip, some(grip)) and @fresh_keys.is_empty()
  } else {
    identical(self, old self)
  }

  if @grip is none { self = Helm { grip } }
}

// Only the pointer that steers has an aim.
pub fn Helm.aim_of(self, pointer_id: Int) -> Aim? {
  claim (result is not none) == (@grip?.pointer_id == some(pointer_id))

  if @grip is some(grip) and grip.pointer_id == pointer_id { grip.aim } else { none }
}

pub fn Helm.move(edit self, grip: Grip) {
  claim if old @aim_of(grip.pointer_id) is none {
    identical(self, old self)
  } else {
    identical(self, Helm { ..old self, grip })
  }

  if @aim_of(grip.pointer_id) is not none { @grip = grip }
}

// The rider goes on to where he was last sent, so a click is enough to move him.
pub fn Helm.drop(edit self, pointer_id: Int, goal: Vector) {
  claim if old @aim_of(pointer_id) is none {
    identical(self, old self)
  } else {
    identical(self, Helm { ..old self, grip: none, standing_order: :head_for(goal) })
  }

  if @aim_of(pointer_id) is none { return }
  @grip = none
  @standing_order = :head_for(goal)
}

pub fn Helm.level_out(edit self) {
  claim @standing_order is :level_out and @fresh_keys.is_empty()

  self = Helm { standing_order: :level_out }
}

// Forgets what's held down. A standing order stays.
pub fn Helm.let_go(edit self) {
  claim @grip is none and @held_keys.is_empty()
  claim identical(@standing_order, old @standing_order) and identical(@fresh_keys, old @fresh_keys)

  @grip = none
  @held_keys = Set()
}

pub fn Helm.reset(edit self) {
  @let_go()
  @standing_order = :sit_still
}
