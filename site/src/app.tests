import test_tabs { becomes_true, css, open_tab, wait }
import ./helpers { Gauges, choose_flight, gauges, open_game }

with test_tabs

test "the first flight in README.md lands, even for a player who's slow to press Space" {
  set_time_limit(4m)
  tab = open_game()
  choose_flight(tab, "The Palace Gate")
  expect gauges(tab).under_you == 513
  tab.key_down("up")
  wait(11s)
  expect gauges(tab).under_you > 390
  expect becomes_true(2s, () => gauges(tab).under_you < 390)
  expect gauges(tab) is Gauges { threads: 2, lanterns: "1 of 3", .. }
  wait(each(0ms, 600ms))
  tab.key_up("up")
  tab.press("space")
  expect becomes_true(10s, () => tab.is_visible("Safe on the terrace"))
  expect tab.texts(css(".landing li.met")) == ["Reach the terrace"]
}

test "the title and the instruments fit a phone" {
  set_time_limit(120s)
  tab = open_tab("/")
  tab.resize(360, 640)
  expect not tab.overflows_horizontally(css(".title"))
  tab.click("Take off")
  (left, right) = (tab.bounding_box(css(".gauges")), tab.bounding_box(css(".map")))
  expect left.x + left.width < right.x and right.x + right.width <= 360.0
}

test "clicking and typing at random breaks nothing" {
  set_time_limit(120s)
  open_game().run_random_steps(40)
}
