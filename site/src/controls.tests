import test_tabs { BrowserTab, becomes_true, wait }
import ./helpers {
  Gauges, brush_first_spire, gauges, go_to_title, hold, hold_mouse, hold_until, is_rider_at,
  is_rider_in_rows, land_on_terrace, move_mouse, open_game, sky, start_over, stitch_pixels,
}

with test_tabs

fn is_hovering(tab: BrowserTab) -> Bool {
  wait(3s)
  before = gauges(tab).under_you
  wait(3s)
  gauges(tab).under_you == before
}

test "a key moves the rider, who stays put when it's let go, until Space levels him out" {
  set_time_limit(120s)
  tab = open_game()
  expect is_rider_at(tab, 0.0, 0.0)
  hold(tab, "d", 300ms)
  expect is_rider_at(tab, 6.0, 0.0) and not is_rider_at(tab, 0.0, 0.0)
  expect not is_hovering(tab)
  tab.press("space")
  expect is_hovering(tab)
}

test "two keys move him on a diagonal, and no faster than one" {
  set_time_limit(120s)
  (first, second, side) = each(("w", "d", 1.0), ("s", "a", -1.0))
  tab = open_game()
  tab.key_down(first)
  hold(tab, second, 500ms)

  // That's long enough for ten stitches.
  expect is_rider_at(tab, 7.0 * side, -7.0 * side)
  expect not is_rider_at(tab, 9.0 * side, -10.0 * side)
}

test "the rider stops at the carpet's edge at any frame rate" {
  set_time_limit(120s)
  tab = open_game()

  // A frame is one step at 41 a second, which makes the longest, and two at 40.
  for rate in [5, 40, 41] {
    tab.set_frame_rate(rate)
    hold(tab, "right", 1s)
    expect is_rider_at(tab, 9.0, 0.0)
    start_over(tab)
  }
}

test "opposite keys cancel, and a browser shortcut doesn't steer" {
  set_time_limit(120s)
  tab = open_game()
  tab.key_down("left")
  hold(tab, "right", 1s)
  tab.key_up("left")
  tab.key_down("ctrl")
  hold(tab, "d", 1s)
  expect is_rider_at(tab, 0.0, 0.0)
}

test "nor does a key with Alt or Meta held" {
  set_time_limit(120s)
  tab = open_game()
  tab.key_down(each("alt", "meta"))
  hold(tab, "d", 1s)
  expect is_rider_at(tab, 0.0, 0.0) and gauges(tab).under_you == 513
}

// Left is down from before the click on this button.
fn expect_left_to_wait_for_its_repeat(tab: BrowserTab, button: Str) {
  tab.key_down("left")
  tab.click(button)
  wait(1s)
  expect is_rider_at(tab, 0.0, 0.0)
  tab.key_repeat("left")
  wait(600ms)
  expect is_rider_at(tab, -9.0, 0.0)
}

test "a key that's pressed on the title steers only once it repeats in the flight" {
  set_time_limit(120s)
  tab = open_game()
  go_to_title(tab)
  expect_left_to_wait_for_its_repeat(tab, "Take off")
}

test "so does one that's pressed at a landing" {
  set_time_limit(120s)
  tab = open_game()
  land_on_terrace(tab)
  expect_left_to_wait_for_its_repeat(tab, "Fly again")
}

test "a click sends the rider to that stitch, and the button levels him out" {
  set_time_limit(120s)
  tab = open_game()
  move_mouse(tab, -5.0 * stitch_pixels, -4.0 * stitch_pixels)
  wait(500ms)
  expect is_rider_at(tab, 0.0, 0.0)
  tab.pointer_down()
  tab.pointer_up()
  wait(500ms)
  expect is_rider_at(tab, -5.0, -4.0)
  tab.click("Level out")
  expect is_hovering(tab)
}

test "a click with the right button doesn't steer" {
  set_time_limit(120s)
  tab = open_game()

  // The middle of the sky is over the carpet, nine stitches toward its nose.
  tab.right_click(sky)
  wait(1s)
  expect is_rider_at(tab, 0.0, 0.0) and gauges(tab).under_you == 513
}

test "the rider follows a held mouse as far as the carpet's edge" {
  set_time_limit(120s)
  tab = open_game()
  hold_mouse(tab, 0.0, 0.0)
  move_mouse(tab, 394.0, 0.0)
  wait(600ms)
  expect is_rider_at(tab, 9.0, 0.0)
}

test "a finger drags the rider from anywhere, and a second finger is ignored" {
  set_time_limit(120s)
  tab = open_game(has_touch: true)
  tab.finger_down(sky, 200.0, 700.0)
  wait(300ms)
  expect is_rider_at(tab, 0.0, 0.0)
  tab.finger_down(sky, 700.0, 700.0, finger: 2)
  tab.finger_move(sky, 700.0, 600.0, finger: 2)
  tab.finger_up(finger: 2)
  tab.finger_move(sky, 235.0, 700.0)
  wait(400ms)
  expect is_rider_at(tab, 5.0, 0.0)
}

test "a drag past the carpet's edge stores nothing up, so he answers as soon as it turns back" {
  set_time_limit(120s)
  tab = open_game(has_touch: true)
  tab.finger_down(sky, 200.0, 700.0)
  tab.finger_move(sky, 500.0, 700.0)
  wait(500ms)
  expect is_rider_at(tab, 9.0, 0.0) and not is_rider_at(tab, 4.0, 0.0)
  tab.finger_move(sky, 465.0, 700.0)
  wait(500ms)
  expect is_rider_at(tab, 4.0, 0.0) and not is_rider_at(tab, 9.0, 0.0)
}

test "a touch that's interrupted doesn't keep the next one out" {
  set_time_limit(120s)
  tab = open_game(has_touch: true)
  tab.finger_down(sky, 200.0, 700.0)
  tab.cancel_touch()
  tab.finger_down(sky, 600.0, 700.0)
  tab.finger_move(sky, 565.0, 700.0)
  wait(400ms)
  expect is_rider_at(tab, -5.0, 0.0)
}

// Leaves the rider at the nose, flying north, with the first spire's gap behind him.
fn open_gap_behind_rider(tab: BrowserTab) {
  brush_first_spire(tab)
  tab.press("space")
  wait(2s)
  hold_until(tab, "up", () => gauges(tab).under_you < 400)
}

test "Space stops the carpet when a gap lies between the rider and the ring" {
  set_time_limit(120s)
  tab = open_game()
  open_gap_behind_rider(tab)
  tab.press("space")
  wait(8s)
  expect gauges(tab).under_you > 360
  expect tab.is_visible("Level out") and gauges(tab).cut_off is none
}

test "pointing back across a gap flies back, with the mouse held or with one click" {
  set_time_limit(120s)
  is_click = each(false, true)
  tab = open_game()
  open_gap_behind_rider(tab)
  hold_mouse(tab, 0.0, 250.0)
  if is_click { tab.pointer_up() }
  wait(6s)
  expect gauges(tab) is Gauges { threads: 2, cut_off: none, .. } and gauges(tab).under_you > 440
}

test "pointing along a gap, or to either side of it, misses the dome ahead" {
  set_time_limit(4m)
  tab = open_game()
  open_gap_behind_rider(tab)
  down = each(0.0, -111.0, 49.0)
  hold_mouse(tab, -356.0, down)
  wait(3s)
  expect gauges(tab).threads == 2

  // There's cloth on the way to this one, behind the gap, so he goes to that.
  if down == 49.0 { expect gauges(tab).under_you == 365 }
}

// Puts a finger down, and slides it this far down the screen in equal parts.
fn slide_finger(tab: BrowserTab, pixels: F64, slides: Int) {
  tab.finger_down(sky, 200.0, 450.0)
  for slide in 1..=slides {
    tab.finger_move(sky, 200.0, 450.0 + pixels * F64(slide) / F64(slides))
  }
}

test "dragging back across a gap flies back, in one slide or in forty" {
  set_time_limit(120s)
  tab = open_game(has_touch: true)
  open_gap_behind_rider(tab)
  slide_finger(tab, 200.0, each(1, 40))
  wait(6s)
  expect gauges(tab).cut_off is none and gauges(tab).under_you > 440
}

test "if the place that a finger is holding unravels, he keeps to the nearest that's left" {
  set_time_limit(120s)
  tab = open_game(has_touch: true)
  tab.finger_down(sky, 200.0, 450.0)
  tab.finger_move(sky, 200.0 + 9.0 * 7.0, 450.0 + 13.0 * 7.0)

  // He was sent to the tail's right corner, and now six rows have gone.
  expect becomes_true(30s, () => gauges(tab).under_you <= 513 - 6 * 19)
  expect is_rider_in_rows(tab, 10.0, 8, 11)
}
