import test_tabs { css, open_tab }
import ./helpers { open_game }

with test_tabs

test "the title and the instruments fit a phone" {
  set_time_limit(120s)
  tab = open_tab("/")
  tab.resize(360, 640)
  expect not tab.overflows_horizontally(css(".title"))
  tab.click("Take off")
  (left, right) = (tab.bounding_box(css(".gauges")), tab.bounding_box(css(".map")))
  expect left.x + left.width < right.x and right.x + right.width <= 360.0
}

test "clicking and typing at random breaks nothing" {
  set_time_limit(120s)
  open_game().run_random_steps(40)
}
