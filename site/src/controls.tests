import random
import test_tabs { BrowserTab, becomes_true, wait }
import ./helpers {
  Gauges, brush_first_spire, click_sky, gauges, hold, hold_mouse, hold_until, is_rider_at,
  move_mouse, open_game, sky, start_over, stitch_pixels,
}

with test_tabs

fn is_hovering(tab: BrowserTab) -> Bool {
  wait(3s)
  before = gauges(tab).under_you
  wait(3s)
  gauges(tab).under_you == before
}

// The middle of the cloth moves as the tail unravels, so this looks up and down for him.
fn is_rider_in_rows(tab: BrowserTab, x: F64, first: Int, last: Int) -> Bool {
  any half in 2 * first..=2 * last { is_rider_at(tab, x, F64(half) / 2.0) }
}

test "a key moves the rider, who stays put when it's let go, until Space levels him out" {
  set_time_limit(120s)
  tab = open_game()
  expect is_rider_at(tab, 0.0, 0.0)
  hold(tab, "d", 300ms)
  expect is_rider_at(tab, 6.0, 0.0) and not is_rider_at(tab, 0.0, 0.0)
  expect not is_hovering(tab)
  tab.press("space")
  expect is_hovering(tab)
}

test "Level out takes over once a key is let go, though the key has repeated meanwhile" {
  set_time_limit(120s)
  tab = open_game()
  tab.key_down("down")
  wait(300ms)
  tab.click("Level out")
  tab.key_repeat("down")
  tab.key_up("down")
  wait(600ms)
  expect is_rider_at(tab, 0.0, 0.0)
}

test "Level out takes over from a key that's still down, until that's pressed afresh" {
  set_time_limit(120s)
  is_by_button = each(false, true)
  tab = open_game()
  tab.key_down("up")
  wait(1s)
  if is_by_button { tab.click("Level out") } else { tab.press("space") }
  for _ in 0..10 {
    tab.key_repeat("up")
    wait(500ms)
  }

  expect gauges(tab).under_you > 495 and is_rider_at(tab, 0.0, 0.0)
  tab.key_up("up")
  hold(tab, "up", 300ms)
  expect is_rider_at(tab, 0.0, -6.0)
}

test "Space levels out with Shift held" {
  set_time_limit(120s)
  tab = open_game()
  hold(tab, "up", 1s)
  tab.press("shift+space")
  wait(5s)
  expect gauges(tab).under_you > 495
}

type Move = press | press_while_paused | repeat | release | space | button | shift | pause

// A plain model of the player's hands. Each key that's down is listed with whether it was pressed
// later than Level out.
type Hands {
  down: Map<Text, Bool> = Map(),
  steering: Set<Text> = Set(),
  is_leveling: Bool = false,
  is_shift_down: Bool = false,
}

fn Hands.make(edit self, move: Move, key: Str, tab: BrowserTab) {
  match move {
    :press | :press_while_paused => {
      @make(:release, key, tab)
      if move == :press_while_paused { tab.click("Pause") }
      tab.key_down(key)
      @down[key] = true
      if move == :press { @steer(key) } else { @resume(tab) }
    }
    :repeat => for held, is_later in copy @down {
      tab.key_repeat(held)
      if is_later { @steer(held) }
    }
    :release => if @down.swap_remove(key) is not none {
      tab.key_up(key)
      @steering.swap_remove(key)
    }
    :space | :button => {
      if move == :space { tab.press("space") } else { tab.click("Level out") }
      for held in @down.keys() { @down[held] = false }
      @steering = Set()
      @is_leveling = true
    }
    :shift => {
      if @is_shift_down { tab.key_up("shift") } else { tab.key_down("shift") }
      @is_shift_down = not @is_shift_down
    }
    :pause => {
      tab.click("Pause")
      @resume(tab)
    }
  }
}

fn Hands.steer(edit self, key: Str) {
  @steering.add(key)
  @is_leveling = false
}

fn Hands.resume(edit self, tab: BrowserTab) {
  tab.click("Resume")
  @steering = Set()
}

test "of Level out and a steering key, the one that was pressed last is in charge" {
  set_time_limit(4m)

  // A run in Chromium is slow, so there are only a few seeds.
  var rng = random.new(each(0..4)), hands = Hands {}, place = 0.0
  tab = open_game()
  for _ in 0..5 {
    for _ in 0..4 {
      hands.make(Move.all[rng.below(Move.all.size)], ["left", "d"][rng.below(2)], tab)
    }

    // A second is long enough to cross the carpet.
    wait(1s)
    if hands.is_leveling { place = 0.0 }
    if hands.steering.size == 1 {
      place = if hands.steering.has("left") { -9.0 } else { 9.0 }
    }

    expect is_rider_in_rows(tab, place, 0, 2)
  }
}

type Control = key | mouse | finger | space

// Presses it and keeps it down. Space levels out, and the rest send him to one side, -1 or 1.
fn Control.press(self, tab: BrowserTab, side: F64) {
  match self {
    :key => tab.key_down(key_toward(side))
    :mouse => hold_mouse(tab, 300.0 * side, 0.0)
    :finger => {
      tab.finger_down(sky, 456.0, 700.0)
      tab.finger_move(sky, 456.0 + 200.0 * side, 700.0)
    }
    :space => tab.key_down("space")
  }
}

// Repeats a key, or moves a pointer farther out.
fn Control.stir(self, tab: BrowserTab, side: F64) {
  match self {
    :key => tab.key_repeat(key_toward(side))
    :mouse => move_mouse(tab, 400.0 * side, 0.0)
    :finger => tab.finger_move(sky, 456.0 + 400.0 * side, 700.0)
    :space => tab.key_repeat("space")
  }
}

fn Control.release(self, tab: BrowserTab, side: F64) {
  match self {
    :key => tab.key_up(key_toward(side))
    :mouse => tab.pointer_up()
    :finger => tab.finger_up()
    :space => tab.key_up("space")
  }
}

fn key_toward(side: F64) -> Str {
  if side < 0.0 { "left" } else { "right" }
}

test "of two controls that are held, the later is in charge, and the earlier never comes back" {
  set_time_limit(8m)
  (earlier, later) = (each(Control.all), each(Control.all))

  // Keys combine, and a second pointer is ignored.
  if earlier == later or (earlier is :mouse | :finger and later is :mouse | :finger) { return }
  tab = open_game(has_touch: true)
  place = if later == :space { 0.0 } else { -9.0 }
  for is_earlier_up_first in [true, false] {
    earlier.press(tab, 1.0)
    wait(300ms)
    later.press(tab, -1.0)
    earlier.stir(tab, 1.0)
    wait(900ms)
    expect is_rider_in_rows(tab, place, 0, 1)

    if is_earlier_up_first { earlier.release(tab, 1.0) }
    later.release(tab, -1.0)
    if not is_earlier_up_first {
      earlier.stir(tab, 1.0)
      wait(300ms)
      earlier.release(tab, 1.0)
    }

    wait(300ms)
    expect is_rider_in_rows(tab, place, 0, 1)
    start_over(tab)
  }
}

test "a key that a click took over from doesn't combine with fresh ones, which still do" {
  set_time_limit(120s)
  tab = open_game()
  tab.key_down("up")
  hold_mouse(tab, 0.0, 0.0)
  tab.key_down("right")
  tab.key_repeat("up")
  wait(500ms)
  expect is_rider_at(tab, 9.0, 0.0)
  tab.key_up("right")
  tab.key_down("left")
  hold(tab, "down", 500ms)
  expect is_rider_at(tab, 2.0, 7.0)
}

test "the rider stops at the carpet's edge at any frame rate" {
  set_time_limit(120s)
  tab = open_game()

  // A frame is one step at 41 a second, which makes the longest, and two at 40.
  for rate in [5, 40, 41] {
    tab.set_frame_rate(rate)
    hold(tab, "right", 1s)
    expect is_rider_at(tab, 9.0, 0.0)
    start_over(tab)
  }
}

test "opposite keys cancel, and a browser shortcut doesn't steer" {
  set_time_limit(120s)
  tab = open_game()
  tab.key_down("left")
  hold(tab, "right", 1s)
  tab.key_up("left")
  tab.key_down("ctrl")
  hold(tab, "d", 1s)
  expect is_rider_at(tab, 0.0, 0.0)
}

test "a click sends the rider to that stitch, and the button levels him out" {
  set_time_limit(120s)
  tab = open_game()
  move_mouse(tab, -5.0 * stitch_pixels, -4.0 * stitch_pixels)
  wait(500ms)
  expect is_rider_at(tab, 0.0, 0.0)
  tab.pointer_down()
  tab.pointer_up()
  wait(500ms)
  expect is_rider_at(tab, -5.0, -4.0)
  tab.click("Level out")
  expect is_hovering(tab)
}

test "the rider follows a held mouse as far as the carpet's edge" {
  set_time_limit(120s)
  tab = open_game()
  hold_mouse(tab, 0.0, 0.0)
  move_mouse(tab, 394.0, 0.0)
  wait(600ms)
  expect is_rider_at(tab, 9.0, 0.0)
}

test "Level out takes over from a mouse or a finger that's still down" {
  set_time_limit(120s)
  is_finger = each(false, true)
  tab = open_game(has_touch: is_finger)
  if is_finger {
    tab.finger_down(sky, 456.0, 511.0)
    tab.finger_move(sky, 456.0, 511.0 - 300.0)
  } else {
    hold_mouse(tab, 0.0, -300.0)
  }

  wait(1s)
  expect gauges(tab).under_you < 513
  tab.press("space")
  wait(5s)
  expect gauges(tab).under_you > 495
}

test "a key takes over from a held mouse, whose order doesn't come back" {
  set_time_limit(120s)
  is_mouse_up_first = each(false, true)
  tab = open_game()
  hold_mouse(tab, 0.0, -300.0)
  wait(2s)
  expect 498 <= gauges(tab).under_you <= 502
  tab.key_down("down")
  wait(3s)
  expect 507 <= gauges(tab).under_you <= 511
  if is_mouse_up_first { tab.pointer_up() }
  tab.key_up("down")
  if not is_mouse_up_first { tab.pointer_up() }
  wait(1s)
  expect is_rider_in_rows(tab, 0.0, 11, 13)
}

test "a click takes over from a held key, until that's pressed afresh" {
  set_time_limit(120s)
  tab = open_game()
  tab.key_down("up")
  wait(2s)
  click_sky(tab, 0.0, 289.0)
  for _ in 0..6 {
    tab.key_repeat("up")
    wait(500ms)
  }

  expect 507 <= gauges(tab).under_you <= 511
  tab.key_up("up")
  hold(tab, "up", 1500ms)

  // Flying north blows his scarf over his middle, so this looks for his knee.
  expect is_rider_in_rows(tab, 1.5, -14, -12)
}

test "a finger drags the rider from anywhere, and a second finger is ignored" {
  set_time_limit(120s)
  tab = open_game(has_touch: true)
  tab.finger_down(sky, 200.0, 700.0)
  wait(300ms)
  expect is_rider_at(tab, 0.0, 0.0)
  tab.finger_down(sky, 700.0, 700.0, finger: 2)
  tab.finger_move(sky, 700.0, 600.0, finger: 2)
  tab.finger_up(finger: 2)
  tab.finger_move(sky, 235.0, 700.0)
  wait(400ms)
  expect is_rider_at(tab, 5.0, 0.0)
}

test "a drag past the carpet's edge stores nothing up, so he answers as soon as it turns back" {
  set_time_limit(120s)
  tab = open_game(has_touch: true)
  tab.finger_down(sky, 200.0, 700.0)
  tab.finger_move(sky, 500.0, 700.0)
  wait(500ms)
  expect is_rider_at(tab, 9.0, 0.0) and not is_rider_at(tab, 4.0, 0.0)
  tab.finger_move(sky, 465.0, 700.0)
  wait(500ms)
  expect is_rider_at(tab, 4.0, 0.0) and not is_rider_at(tab, 9.0, 0.0)
}

test "a touch that's interrupted doesn't keep the next one out" {
  set_time_limit(120s)
  tab = open_game(has_touch: true)
  tab.finger_down(sky, 200.0, 700.0)
  tab.cancel_touch()
  tab.finger_down(sky, 600.0, 700.0)
  tab.finger_move(sky, 565.0, 700.0)
  wait(400ms)
  expect is_rider_at(tab, -5.0, 0.0)
}

// Leaves the rider at the nose, flying north, with the first spire's gap behind him.
fn open_gap_behind_rider(tab: BrowserTab) {
  brush_first_spire(tab)
  tab.press("space")
  wait(2s)
  hold_until(tab, "up", () => gauges(tab).under_you < 400)
}

test "Space stops the carpet when a gap lies between the rider and the ring" {
  set_time_limit(120s)
  tab = open_game()
  open_gap_behind_rider(tab)
  tab.press("space")
  wait(8s)
  expect gauges(tab).under_you > 360
  expect tab.is_visible("Level out") and gauges(tab).cut_off is none
}

test "pointing back across a gap flies back, with the mouse held or with one click" {
  set_time_limit(120s)
  is_click = each(false, true)
  tab = open_game()
  open_gap_behind_rider(tab)
  hold_mouse(tab, 0.0, 250.0)
  if is_click { tab.pointer_up() }
  wait(6s)
  expect gauges(tab) is Gauges { threads: 2, cut_off: none, .. } and gauges(tab).under_you > 440
}

test "pointing along a gap, or to either side of it, misses the dome ahead" {
  set_time_limit(4m)
  tab = open_game()
  open_gap_behind_rider(tab)
  down = each(0.0, -111.0, 49.0)
  hold_mouse(tab, -356.0, down)
  wait(3s)
  expect gauges(tab).threads == 2

  // There's cloth on the way to this one, behind the gap, so he goes to that.
  if down == 49.0 { expect gauges(tab).under_you == 365 }
}

// Puts a finger down, and slides it this far down the screen in equal parts.
fn slide_finger(tab: BrowserTab, pixels: F64, slides: Int) {
  tab.finger_down(sky, 200.0, 450.0)
  for slide in 1..=slides {
    tab.finger_move(sky, 200.0, 450.0 + pixels * F64(slide) / F64(slides))
  }
}

test "dragging back across a gap flies back, in one slide or in forty" {
  set_time_limit(120s)
  tab = open_game(has_touch: true)
  open_gap_behind_rider(tab)
  slide_finger(tab, 200.0, each(1, 40))
  wait(6s)
  expect gauges(tab).cut_off is none and gauges(tab).under_you > 440
}

test "if the place that a finger is holding unravels, he keeps to the nearest that's left" {
  set_time_limit(120s)
  tab = open_game(has_touch: true)
  tab.finger_down(sky, 200.0, 450.0)
  tab.finger_move(sky, 200.0 + 9.0 * 7.0, 450.0 + 13.0 * 7.0)

  // He was sent to the tail's right corner, and now six rows have gone.
  expect becomes_true(30s, () => gauges(tab).under_you <= 513 - 6 * 19)
  expect is_rider_in_rows(tab, 10.0, 8, 11)
}
