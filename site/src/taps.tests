import test_tabs { BrowserTab, becomes_true, css, wait }
import ./helpers {
  brush_first_spire, gauges, gauges_at_takeoff, hold, is_rider_at, land_on_terrace, open_game, sky,
  start_over,
}

with test_tabs

// The first finger sends the rider to the nose, and stays down.
fn steer_north(tab: BrowserTab) {
  tab.finger_down(sky, 400.0, 700.0)
  tab.finger_move(sky, 400.0, 400.0)
  wait(1s)
}

fn tap_with_second_finger(tab: BrowserTab, button: Str) {
  tab.finger_down(button, 20.0, 20.0, finger: 2)
  tab.finger_up(finger: 2)
}

test "a second finger's tap on Level out stops the carpet, whatever the first does next" {
  set_time_limit(120s)
  tab = open_game(has_touch: true)
  steer_north(tab)
  tap_with_second_finger(tab, "Level out")
  wait(2s)
  expect 500 <= gauges(tab).under_you <= 504
  tab.finger_move(sky, 400.0, 200.0)
  wait(1s)
  tab.finger_up()
  wait(2s)
  expect 500 <= gauges(tab).under_you <= 504
}

test "a second finger switches the sound and pauses, and a lone one still switches it once" {
  set_time_limit(120s)
  tab = open_game(has_touch: true)
  steer_north(tab)
  tap_with_second_finger(tab, "Turn sound off")
  expect tab.is_visible("Turn sound on")
  tap_with_second_finger(tab, "Turn sound on")
  expect tab.is_visible("Turn sound off")
  tap_with_second_finger(tab, "Pause")
  tab.finger_up()
  wait(1s)
  expect tab.is_visible("Paused")

  tab.tap("Resume")
  tab.tap("Turn sound off")
  wait(1s)
  expect tab.is_visible("Turn sound on")
}

table GameButton | label: Str       | is_in_pause: Bool {
  level_out      | "Level out"      | false
  snip           | "Snip"           | false
  sound          | "Turn sound off" | false
  pause          | "Pause"          | false
  resume         | "Resume"         | true
  start_over     | "Start over"     | true
  all_flights    | "All flights"    | true
}

// When the steering finger is on the sky, compared with the one that taps.
type Steers = not_at_all | throughout | lifts_first | comes_down_second

fn is_flying(tab: BrowserTab) -> Bool { tab.is_visible(css("footer")) }

// Gives every button something to do, from any screen.
fn start_afresh(tab: BrowserTab, button: GameButton) {
  if is_flying(tab) { tab.click("Pause") }
  tab.click(if tab.is_visible("Paused") { "Start over" } else { "Take off" })
  if tab.is_visible("Turn sound on") { tab.press("m") }
  if button == :snip { brush_first_spire(tab) } else { hold(tab, "right", 300ms) }
}

fn touch(tab: BrowserTab, button: GameButton, steers: Steers, slides_off: Bool = false) {
  if steers is :throughout | :lifts_first { tab.finger_down(sky, 100.0, 700.0) }
  if button.is_in_pause and not tab.is_visible("Paused") { tab.press("escape") }
  tab.finger_down(button.label, 20.0, 4.0, finger: 2)
  if steers == :comes_down_second { tab.finger_down(sky, 100.0, 700.0) }
  if steers == :lifts_first { tab.finger_up() }
  tab.finger_move(button.label, 20.0, if slides_off { -4.0 } else { 8.0 }, finger: 2)
  tab.finger_up(finger: 2)
  if steers is :throughout | :comes_down_second { tab.finger_up() }
  wait(500ms)
}

// Acting twice would undo the sound's switch, and a stray click would close the pause.
fn has_acted(tab: BrowserTab, button: GameButton) -> Bool {
  match button {
    :level_out => is_rider_at(tab, 0.0, 0.0)
    :snip => tab.is_disabled("Snip")
    :sound => tab.is_visible("Turn sound on")
    :pause => tab.is_visible("Paused")
    :resume => is_flying(tab) and is_rider_at(tab, 6.0, 0.0)
    :start_over => is_flying(tab) and is_rider_at(tab, 0.0, 0.0)
    :all_flights => tab.is_visible("Take off")
  }
}

test "each button acts once for a tap and not for a slide off it, whatever another finger does" {
  set_time_limit(8m)
  button = each(GameButton.all)
  tab = open_game(has_touch: true)
  expect tab.count(css("button")) == GameButton.all.count(it => not it.is_in_pause)
  for steers in Steers.all {
    // The pause covers the sky, so a finger can only be on that from before.
    if button.is_in_pause and steers == :comes_down_second { continue }
    start_afresh(tab, button)
    touch(tab, button, steers, slides_off: true)
    expect not has_acted(tab, button)
    if button.is_in_pause { tab.click("Resume") }
    touch(tab, button, steers)
    expect has_acted(tab, button)
  }
}

test "the landing's buttons answer too, while the finger that steered is still down" {
  set_time_limit(120s)
  tab = open_game(has_touch: true)
  tab.finger_down(sky, 100.0, 700.0)
  tab.press("space")
  land_on_terrace(tab)
  tap_with_second_finger(tab, "Save the rug")
  expect becomes_true(5s, () => tab.downloads().size == 1)
  tap_with_second_finger(tab, "Fly again")
  expect gauges(tab) == gauges_at_takeoff
}
