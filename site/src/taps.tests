import test_tabs { BrowserTab, css, wait }
import ./helpers { open_game, stitches_under_rider }

with test_tabs

// The first finger sends the rider to the nose, and stays down.
fn steer_north(tab: BrowserTab) {
  tab.finger_down(css(".sky"), 400.0, 700.0)
  tab.finger_move(css(".sky"), 400.0, 400.0)
  wait(1s)
}

fn tap_with_second_finger(tab: BrowserTab, button: Str) {
  tab.finger_down(button, 20.0, 20.0, finger: 2)
  tab.finger_up(finger: 2)
}

test "a second finger's tap on Level out stops the carpet, whatever the first does next" {
  set_time_limit(120s)
  tab = open_game(has_touch: true)
  steer_north(tab)
  tap_with_second_finger(tab, "Level out")
  wait(2s)
  expect 500 <= stitches_under_rider(tab) <= 504
  tab.finger_move(css(".sky"), 400.0, 200.0)
  wait(1s)
  tab.finger_up()
  wait(2s)
  expect 500 <= stitches_under_rider(tab) <= 504
}

test "a second finger switches the sound and pauses, and a lone one still switches it once" {
  set_time_limit(120s)
  tab = open_game(has_touch: true)
  steer_north(tab)
  tap_with_second_finger(tab, "Turn sound off")
  expect tab.is_visible("Turn sound on")
  tap_with_second_finger(tab, "Turn sound on")
  expect tab.is_visible("Turn sound off")
  tap_with_second_finger(tab, "Pause")
  tab.finger_up()
  wait(1s)
  expect tab.is_visible("Paused")

  tab.tap("Resume")
  tab.tap("Turn sound off")
  wait(1s)
  expect tab.is_visible("Turn sound on")
}
