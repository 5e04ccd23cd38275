import test_tabs
import ./helpers {
  color_near_carpet, gold, hold_until, indigo, madder, open_game, stitches_under_rider, walnut,
}

with test_tabs

test "the carpet is drawn in its own colors" {
  tab = open_game()
  expect color_near_carpet(tab, -9.0, -13.0) == walnut
  expect color_near_carpet(tab, -8.0, 12.0) == gold
  expect color_near_carpet(tab, -7.0, 12.0) == indigo
  expect color_near_carpet(tab, -4.0, 5.0) == madder
}

test "flying away takes the tail off the carpet, and flying back draws it in again" {
  tab = open_game()
  hold_until(tab, "up", () => stitches_under_rider(tab) < 470)
  expect color_near_carpet(tab, -8.0, 13.0) != gold
  expect color_near_carpet(tab, -8.0, 13.0) != walnut
  hold_until(tab, "down", () => stitches_under_rider(tab) == 513)
  expect color_near_carpet(tab, -8.0, 12.0) == gold
  expect color_near_carpet(tab, -8.0, 13.0) == walnut
}

test "a spire is drawn where the chart puts it" {
  tab = open_game()

  // It's 10 yards west of the carpet and 11 north, and its glaze is turquoise.
  dome = color_near_carpet(tab, -40.0, -42.0)
  beside = color_near_carpet(tab, -48.0, -42.0)
  expect dome.g > dome.r + 80 and beside.g < beside.r
}
