import test_tabs { BrowserTab, css, wait }
import ./helpers {
  Gauges, choose_flight, click_sky, expect_dialog_to_fit, gauges, gauges_at_takeoff, go_to_title,
  hint, hold, is_rider_at, open_game, start_over, stitch_pixels,
}

with test_tabs

test "nothing unravels while the game is paused" {
  set_time_limit(120s)
  tab = open_game()
  hold(tab, "up", 3s)
  before = gauges(tab).under_you
  tab.press("escape")
  wait(5s)
  expect tab.is_visible("Paused")
  tab.press("escape")
  expect gauges(tab).under_you == before
  wait(1s)
  expect gauges(tab).under_you < before
}

test "leaving the window pauses, and forgets a key that was down" {
  set_time_limit(120s)
  tab = open_game()
  tab.key_down("right")
  tab.hide()
  tab.show()
  tab.click("Resume")
  wait(1s)
  expect is_rider_at(tab, 0.0, 0.0)
}

test "a page that's loaded anew by Forward shows the title, and holds no key" {
  set_time_limit(120s)
  tab = open_game()
  tab.visit("/?again")
  tab.click("Take off")
  tab.key_down("right")
  tab.back()
  tab.key_up("right")
  tab.forward()
  tab.click("Take off")
  wait(1s)
  expect is_rider_at(tab, 0.0, 0.0)
}

test "Level out still stops the carpet after a pause" {
  set_time_limit(120s)
  tab = open_game()
  hold(tab, "up", 2s)
  tab.press("space")
  tab.press("escape")
  tab.click("Resume")
  wait(4s)
  expect gauges(tab).under_you > 490
}

type Order = space | level_out_button | click
type Interruption = escape | pause_button | leaving

fn pause_and_resume(tab: BrowserTab, by: Interruption) {
  match by {
    :escape => tab.press("escape")
    :pause_button => tab.click("Pause")
    :leaving => {
      tab.hide()
      tab.show()
    }
  }

  tab.click("Resume")
}

fn give(tab: BrowserTab, order: Order) {
  match order {
    :space => tab.press("space")
    :level_out_button => tab.click("Level out")
    :click => click_sky(tab, -5.0 * stitch_pixels, 0.0)
  }
}

test "the rider goes on to where he was sent, however the game is paused on the way" {
  set_time_limit(4m)
  tab = open_game()
  for order in Order.all {
    for interruption in Interruption.all {
      hold(tab, "down", 200ms)
      give(tab, order)
      pause_and_resume(tab, interruption)
      wait(600ms)
      expect is_rider_at(tab, if order == :click { -5.0 } else { 0.0 }, 0.0)
      start_over(tab)
    }
  }
}

test "starting over gives a whole carpet, and puts the lanterns back" {
  set_time_limit(120s)
  tab = open_game()
  hold(tab, "up", 5s)
  expect gauges(tab) is Gauges { lanterns: "1 of 3", cut_off: none, .. }
  start_over(tab)
  expect gauges(tab) == gauges_at_takeoff
  expect hint(tab).starts_with("Move the rider")
}

test "starting over forgets where the rider was sent" {
  set_time_limit(120s)
  tab = open_game()
  give(tab, :click)
  start_over(tab)
  wait(500ms)
  expect is_rider_at(tab, 0.0, 0.0)
}

test "the flight behind the title leaves nothing in the player's, and Space takes off" {
  set_time_limit(120s)
  tab = open_game()
  go_to_title(tab)
  wait(9s)
  tab.press("space")
  expect gauges(tab) == gauges_at_takeoff
  hold(tab, "left", 300ms)
  expect is_rider_at(tab, -6.0, 0.0)
}

test "the pause lists X, and on a phone its keys and buttons are whole without scrolling" {
  set_time_limit(120s)
  tab = open_game(has_touch: each(false, true))

  // This flight has the longest advice.
  choose_flight(tab, "Lamp Sellers' Alleys")
  tab.click("Pause")
  expect tab.texts(css("dialog dt"))[1] == "Snip a spire's thread"
  expect tab.texts(css("dialog dd"))[1] == "X"
  for (width, height) in [(360, 640), (800, 360)] {
    expect_dialog_to_fit(tab, width, height, css("dialog :is(h2, dt, dd, button)"), 12)
  }
}
