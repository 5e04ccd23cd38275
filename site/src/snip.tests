// The snip, by key, click and tap.
import test_tabs { wait }
import ./helpers {
  Gauges, brush_first_spire, fly_until_cut_is_near, gauges, gauges_at_takeoff, hint, hold,
  is_rider_at, land_on_terrace, open_game, press_against_first_spire, sky, start_over,
}

with test_tabs

const snipped = "Snipped. That run has stopped."

test "X does nothing until a spire has caught the carpet, and then stops its run for good" {
  set_time_limit(120s)
  tab = open_game()
  expect tab.is_disabled("Snip")
  tab.press("x")
  expect gauges(tab) == gauges_at_takeoff and hint(tab).starts_with("Move the rider")

  press_against_first_spire(tab)
  expect not tab.is_disabled("Snip")
  before = gauges(tab)
  tab.press("x")
  expect hint(tab) == snipped and tab.is_disabled("Snip")

  // Only the forecast changes.
  Gauges { sinks_in, under_par_in, cut_in, .. } = gauges(tab)
  expect sinks_in > before.sinks_in
  expect gauges(tab) == Gauges { ..before, sinks_in, under_par_in, cut_in }

  // With one run, each stitch that goes is a yard less to fly.
  spare = gauges(tab).under_you - gauges(tab).sinks_in
  always(
    () => gauges(tab).under_you - gauges(tab).sinks_in == spare and hint(tab) == snipped,
    () => wait(1s),
  )

  expect gauges(tab) is Gauges { threads: 2, cut_off: none, .. } and tab.is_disabled("Snip")
  wait(3100ms)
  expect hint(tab) != snipped
}

test "starting over gives the snip back, a pause doesn't spend it, and a tap snips" {
  set_time_limit(120s)
  tab = open_game(has_touch: true)
  brush_first_spire(tab)
  tab.press("x")
  start_over(tab)
  expect tab.is_disabled("Snip") and hint(tab) != snipped
  brush_first_spire(tab)
  expect not tab.is_disabled("Snip")

  tab.click("Pause")
  before = gauges(tab)
  tab.press("x")
  expect gauges(tab) == before
  tab.click("Resume")
  expect not tab.is_disabled("Snip")

  sinks_in = gauges(tab).sinks_in
  tab.tap("Snip")
  expect hint(tab) == snipped and tab.is_disabled("Snip") and gauges(tab).sinks_in > sinks_in
}

test "more presses snip nothing, so the first of three spires still makes its cut" {
  set_time_limit(120s)
  tab = open_game()
  fly_until_cut_is_near(tab)
  expect gauges(tab) is Gauges { threads: 4, cut_off: none, .. }
  for _ in 0..3 {
    tab.press("x")
    expect tab.is_disabled("Snip") and gauges(tab).cut_in == 30
  }
}

test "X snips with Shift held, but not with Ctrl, or by repeating since before the brush" {
  set_time_limit(120s)
  tab = open_game()
  tab.key_down("x")
  brush_first_spire(tab)
  tab.key_repeat("x")
  tab.key_up("x")
  tab.press("ctrl+x")
  expect not tab.is_disabled("Snip")
  tab.press("shift+x")
  expect hint(tab) == snipped
}

test "a key steers on through a snip, and the keys are still heard once the button is disabled" {
  set_time_limit(120s)
  is_click = each(false, true)
  tab = open_game()
  brush_first_spire(tab)
  tab.key_down("right")
  if is_click { tab.click("Snip") } else { tab.press("x") }
  wait(1s)
  expect hint(tab) == snipped and is_rider_at(tab, 9.0, 0.0)
  tab.key_up("right")
  hold(tab, "left", 1s)
  expect is_rider_at(tab, -9.0, 0.0)
}

test "Level out goes on through a snip" {
  set_time_limit(120s)
  tab = open_game()
  brush_first_spire(tab)
  tab.press("space")
  tab.press("x")
  wait(2s)
  expect hint(tab) == snipped and is_rider_at(tab, 0.0, 0.0)
}

test "a second finger can tap Snip while the first goes on steering" {
  set_time_limit(120s)
  tab = open_game(has_touch: true)
  brush_first_spire(tab)
  tab.finger_down(sky, 200.0, 700.0)

  // One that slides off the button, or starts on the sky and ends over it, isn't a tap.
  for (from, to) in [("Snip", sky), (sky, "Snip")] {
    tab.finger_down(from, 20.0, 20.0, finger: 2)
    tab.finger_move(to, 20.0, 20.0, finger: 2)
    tab.finger_up(finger: 2)
    expect not tab.is_disabled("Snip")
  }

  tab.finger_down("Snip", 20.0, 20.0, finger: 2)
  tab.finger_up(finger: 2)
  expect hint(tab) == snipped
  tab.finger_move(sky, 500.0, 700.0)
  wait(1s)
  expect is_rider_at(tab, 9.0, 0.0)
}

test "X does nothing at the landing, or on the title" {
  set_time_limit(120s)
  tab = open_game()
  land_on_terrace(tab)
  landed = tab.screen()
  expect landed.contains("In 2 threads")
  tab.press("x")
  expect tab.screen() == landed

  tab.click("All flights")
  title = tab.screen()
  tab.press("x")
  expect tab.screen() == title
}
