// The keys that don't steer, and what a key's repeats may do. snip.tests has X.
import test_tabs { open_tab, wait }
import ./helpers { gauges, hold, land_on_terrace, open_game }

with test_tabs

// Where the focus is, and the key that's pressed there. Each starts from a flight that's hovering.
table Press    | is_paused: Bool | button: Str      | key: Str {
  pausing      | false           | "Level out"      | "escape"
  muting       | false           | "Level out"      | "m"
  leveling     | false           | "Pause"          | "space"
  pause_button | false           | "Pause"          | "enter"
  mute_button  | false           | "Turn sound off" | "enter"
  resuming     | true            | "Resume"         | "escape"
  restarting   | true            | "Start over"     | "enter"
  leaving      | true            | "All flights"    | "enter"
}

test "whatever a key has done, its repeats change nothing more" {
  set_time_limit(120s)
  press = each(Press.all)
  tab = open_tab("/")
  tab.click("Take off")
  if press.is_paused { tab.click("Pause") }
  tab.focus(press.button)
  tab.key_down(press.key)
  pressed = tab.screen()
  for _ in 0..2 {
    tab.key_repeat(press.key)
    expect tab.screen() == pressed
  }
}

test "the game stays paused when Escape is held down" {
  set_time_limit(120s)
  tab = open_game()
  tab.key_down("escape")
  tab.key_repeat("escape")
  tab.key_up("escape")
  expect tab.is_visible("Paused")
}

test "an Escape that's still held from the pause doesn't dismiss the landing" {
  set_time_limit(4m)
  tab = open_game()
  tab.click("Pause")
  tab.key_down("escape")
  land_on_terrace(tab)
  tab.key_repeat("escape")
  expect tab.is_visible("Safe on the terrace")
}

test "Space levels out with Shift held" {
  set_time_limit(120s)
  tab = open_game()
  hold(tab, "up", 1s)
  tab.press("shift+space")
  wait(5s)
  expect gauges(tab).under_you > 495
}

test "the sound is turned off by its button or by M, and stays that way" {
  set_time_limit(120s)
  tab = open_game()
  tab.click("Turn sound off")
  tab.reload()
  tab.click("Take off")
  expect tab.is_visible("Turn sound on")
  tab.press("m")
  expect tab.is_visible("Turn sound off")
}

test "M turns the sound off during a pause, once however long it's held" {
  set_time_limit(120s)
  tab = open_game()
  tab.press("escape")
  tab.key_down("m")
  tab.key_repeat("m")
  tab.key_up("m")
  expect tab.is_visible("Paused")
  tab.click("Resume")
  expect tab.is_visible("Turn sound on")
}

test "each press of M switches the sound and nothing else, on any button, paused or not" {
  set_time_limit(120s)
  tab = open_game()
  var is_muted = false
  for button in ["Level out", "Turn sound on", "Pause", "Resume", "Start over", "All flights"] {
    is_paused = button is "Resume" | "Start over" | "All flights"
    if is_paused { tab.click("Pause") }
    tab.focus(button)
    tab.key_down("m")
    tab.key_repeat("m")
    tab.key_up("m")
    is_muted = not is_muted
    expect tab.is_visible("Paused") == is_paused
    if is_paused { tab.click("Resume") }
    expect tab.is_visible(if is_muted { "Turn sound on" } else { "Turn sound off" })
  }
}
