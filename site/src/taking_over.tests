// Whichever control was pressed last is in charge. The first test tries that on each pair of
// controls, the next ones follow a pair through a flight or a pause, and the last has a model.
import random
import test_tabs { BrowserTab, wait }
import ./helpers {
  click_sky, gauges, hold, hold_mouse, is_rider_at, is_rider_in_rows, move_mouse, open_game, sky,
  start_over, stitch_pixels,
}

with test_tabs

type Control = key | mouse | finger | space

table Toward | key: Str | x: F64 | y: F64 {
  left       | "left"   | -1.0   | 0.0
  right      | "right"  | 1.0    | 0.0
  nose       | "up"     | 0.0    | -1.0
}

// A finger comes down this many pixels from the top of the window, and from its left.
const finger_start = 450.0

// Presses it and keeps it down. Space levels out, and the rest send him to that edge.
fn Control.press(self, tab: BrowserTab, toward: Toward) {
  match self {
    :key => tab.key_down(toward.key)
    :mouse => hold_mouse(tab, 300.0 * toward.x, 300.0 * toward.y)
    :finger => {
      tab.finger_down(sky, finger_start, finger_start)
      slide_finger(tab, toward, 200.0)
    }
    :space => tab.key_down("space")
  }
}

// Repeats a key, or moves a pointer farther out.
fn Control.stir(self, tab: BrowserTab, toward: Toward) {
  match self {
    :key => tab.key_repeat(toward.key)
    :mouse => move_mouse(tab, 400.0 * toward.x, 400.0 * toward.y)
    :finger => slide_finger(tab, toward, 400.0)
    :space => tab.key_repeat("space")
  }
}

fn Control.release(self, tab: BrowserTab, toward: Toward) {
  match self {
    :key => tab.key_up(toward.key)
    :mouse => tab.pointer_up()
    :finger => tab.finger_up()
    :space => tab.key_up("space")
  }
}

fn slide_finger(tab: BrowserTab, toward: Toward, pixels: F64) {
  tab.finger_move(sky, finger_start + pixels * toward.x, finger_start + pixels * toward.y)
}

test "of two controls that are held, the later is in charge, and the earlier never comes back" {
  set_time_limit(8m)
  (earlier, later) = (each(Control.all), each(Control.all))

  // Keys combine, and a second pointer is ignored.
  if earlier == later or (earlier is :mouse | :finger and later is :mouse | :finger) { return }
  tab = open_game(has_touch: true)
  place = if later == :space { 0.0 } else { -9.0 }
  for is_earlier_up_first in [true, false] {
    earlier.press(tab, :right)
    wait(300ms)
    later.press(tab, :left)
    earlier.stir(tab, :right)
    wait(900ms)
    expect is_rider_in_rows(tab, place, 0, 1)

    if is_earlier_up_first { earlier.release(tab, :right) }
    later.release(tab, :left)
    if not is_earlier_up_first {
      earlier.stir(tab, :right)
      wait(300ms)
      earlier.release(tab, :right)
    }

    wait(300ms)
    expect is_rider_in_rows(tab, place, 0, 1)
    start_over(tab)
  }
}

test "Level out takes over from a key that's still down, until that's pressed afresh" {
  set_time_limit(120s)
  is_by_button = each(false, true)
  tab = open_game()
  tab.key_down("up")
  wait(1s)
  if is_by_button { tab.click("Level out") } else { tab.press("space") }
  for _ in 0..10 {
    tab.key_repeat("up")
    wait(500ms)
  }

  expect gauges(tab).under_you > 495 and is_rider_at(tab, 0.0, 0.0)
  tab.key_up("up")
  hold(tab, "up", 300ms)
  expect is_rider_at(tab, 0.0, -6.0)
}

test "Level out takes over once a key is let go, though the key has repeated meanwhile" {
  set_time_limit(120s)
  tab = open_game()
  tab.key_down("down")
  wait(300ms)
  tab.click("Level out")
  tab.key_repeat("down")
  tab.key_up("down")
  wait(600ms)
  expect is_rider_at(tab, 0.0, 0.0)
}

test "Level out takes over from a mouse or a finger that's still down" {
  set_time_limit(120s)
  pointer = each(Control.mouse, Control.finger)
  tab = open_game(has_touch: pointer == :finger)
  pointer.press(tab, :nose)
  wait(1s)
  expect gauges(tab).under_you < 513
  tab.press("space")
  wait(5s)
  expect gauges(tab).under_you > 495
}

test "a key takes over from a held mouse, whose order doesn't come back" {
  set_time_limit(120s)
  is_mouse_up_first = each(false, true)
  tab = open_game()
  Control.mouse.press(tab, :nose)
  wait(2s)
  expect 498 <= gauges(tab).under_you <= 502
  tab.key_down("down")
  wait(3s)
  expect 507 <= gauges(tab).under_you <= 511
  if is_mouse_up_first { tab.pointer_up() }
  tab.key_up("down")
  if not is_mouse_up_first { tab.pointer_up() }
  wait(1s)
  expect is_rider_in_rows(tab, 0.0, 11, 13)
}

test "a click takes over from a held key, until that's pressed afresh" {
  set_time_limit(120s)
  tab = open_game()
  tab.key_down("up")
  wait(2s)
  click_sky(tab, 0.0, 289.0)
  for _ in 0..6 {
    tab.key_repeat("up")
    wait(500ms)
  }

  expect 507 <= gauges(tab).under_you <= 511
  tab.key_up("up")
  hold(tab, "up", 1500ms)

  // Flying north blows his scarf over his middle, so this looks for his knee.
  expect is_rider_in_rows(tab, 1.5, -14, -12)
}

test "a key that a click took over from doesn't combine with fresh ones, which still do" {
  set_time_limit(120s)
  tab = open_game()
  tab.key_down("up")
  hold_mouse(tab, 0.0, 0.0)
  tab.key_down("right")
  tab.key_repeat("up")
  wait(500ms)
  expect is_rider_at(tab, 9.0, 0.0)
  tab.key_up("right")
  tab.key_down("left")
  hold(tab, "down", 500ms)
  expect is_rider_at(tab, 2.0, 7.0)
}

test "a pause doesn't bring back an order that the mouse had taken over from" {
  set_time_limit(120s)
  tab = open_game()
  tab.press("space")
  hold_mouse(tab, 0.0, 5.0 * stitch_pixels)
  wait(500ms)
  tab.press("escape")
  tab.pointer_up()
  tab.click("Resume")
  wait(500ms)
  expect is_rider_at(tab, 0.0, 5.0)
}

test "a key that repeats after a pause steers only if it was pressed later than Level out" {
  set_time_limit(120s)
  is_pressed_again = each(false, true)
  tab = open_game()
  hold(tab, "right", 200ms)
  tab.key_down("left")
  tab.press("space")
  tab.click("Pause")
  if is_pressed_again {
    tab.key_up("left")
    tab.key_down("left")
  }

  tab.click("Resume")
  tab.key_repeat("left")
  wait(1s)
  expect is_rider_at(tab, if is_pressed_again { -9.0 } else { 0.0 }, 0.0)
}

type Move = press | press_while_paused | repeat | release | space | button | shift | pause

// A plain model of the player's hands. Each key that's down is listed with whether it was pressed
// later than Level out.
type Hands {
  down: Map<Text, Bool> = Map(),
  steering: Set<Text> = Set(),
  is_leveling: Bool = false,
  is_shift_down: Bool = false,
}

fn Hands.make(edit self, move: Move, key: Str, tab: BrowserTab) {
  match move {
    :press | :press_while_paused => {
      @make(:release, key, tab)
      if move == :press_while_paused { tab.click("Pause") }
      tab.key_down(key)
      @down[key] = true
      if move == :press { @steer(key) } else { @resume(tab) }
    }
    :repeat => for held, is_later in copy @down {
      tab.key_repeat(held)
      if is_later { @steer(held) }
    }
    :release => if @down.swap_remove(key) is not none {
      tab.key_up(key)
      @steering.swap_remove(key)
    }
    :space | :button => {
      if move == :space { tab.press("space") } else { tab.click("Level out") }
      for held in @down.keys() { @down[held] = false }
      @steering = Set()
      @is_leveling = true
    }
    :shift => {
      if @is_shift_down { tab.key_up("shift") } else { tab.key_down("shift") }
      @is_shift_down = not @is_shift_down
    }
    :pause => {
      tab.click("Pause")
      @resume(tab)
    }
  }
}

fn Hands.steer(edit self, key: Str) {
  @steering.add(key)
  @is_leveling = false
}

fn Hands.resume(edit self, tab: BrowserTab) {
  tab.click("Resume")
  @steering = Set()
}

test "of Level out and a steering key, the one that was pressed last is in charge" {
  set_time_limit(4m)

  // A run in Chromium is slow, so there are only a few seeds.
  var rng = random.new(each(0..4)), hands = Hands {}, place = 0.0
  tab = open_game()
  for _ in 0..5 {
    for _ in 0..4 {
      hands.make(Move.all[rng.below(Move.all.size)], ["left", "d"][rng.below(2)], tab)
    }

    // A second is long enough to cross the carpet.
    wait(1s)
    if hands.is_leveling { place = 0.0 }
    if hands.steering.size == 1 {
      place = if hands.steering.has("left") { -9.0 } else { 9.0 }
    }

    expect is_rider_in_rows(tab, place, 0, 2)
  }
}
