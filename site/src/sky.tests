// What's painted on the sky, read back a pixel at a time.
import test_tabs { BrowserTab, TestColor, css, wait }
import ./helpers {
  Gauges, brush_first_spire, color_near_carpet, frayed_in_row, gauges, gold, hold, hold_until,
  indigo, is_frayed_between, ivory, madder, open_game, sky, walnut,
}

with test_tabs

test "the carpet is drawn in its own colors" {
  set_time_limit(120s)
  tab = open_game()
  expect color_near_carpet(tab, -9.0, -13.0) == walnut
  expect color_near_carpet(tab, -8.0, 12.0) == gold
  expect color_near_carpet(tab, -7.0, 12.0) == indigo
  expect color_near_carpet(tab, -4.0, 5.0) == madder
}

test "at takeoff the first ten stitches of the last row are frayed, and keep their color" {
  set_time_limit(120s)
  tab = open_game()
  expect frayed_in_row(tab, 26) == [0, 1, 2, 3, 4, 5, 6, 7, 8, 9]
  expect every x in -9..=9 { color_near_carpet(tab, F64(x), 13.0) == walnut }

  // The rider and the ring are over the rows between these.
  expect (every row in 0..=6 { frayed_in_row(tab, row).is_empty() })
  expect (every row in 16..=25 { frayed_in_row(tab, row).is_empty() })
}

test "the marks stay in a pause, and the flight behind the title has none" {
  set_time_limit(120s)
  tab = open_game()
  tab.click("Pause")
  wait(300ms)
  expect frayed_in_row(tab, 26).size == 10
  tab.click("All flights")
  wait(300ms)
  expect color_near_carpet(tab, -9.0, 13.0) == walnut and frayed_in_row(tab, 26).is_empty()
}

test "cloth that's cut off frays too" {
  set_time_limit(120s)
  tab = open_game()
  brush_first_spire(tab)
  hold_until(tab, "up", () => gauges(tab).under_you < 100)

  // He's on the nose, and the gate's run is at the far end of what's cut off.
  expect is_frayed_between(tab, 3, 9)
}

test "flying away takes the tail off the carpet, and flying back draws it in again" {
  set_time_limit(120s)
  tab = open_game()
  hold_until(tab, "up", () => gauges(tab).under_you < 470)
  expect color_near_carpet(tab, -8.0, 13.0) != gold
  expect color_near_carpet(tab, -8.0, 13.0) != walnut
  hold_until(tab, "down", () => gauges(tab).under_you == 513)
  expect color_near_carpet(tab, -8.0, 12.0) == gold
  expect color_near_carpet(tab, -8.0, 13.0) == walnut
}

test "a spire is drawn where the chart puts it" {
  set_time_limit(120s)
  tab = open_game()

  // It's 10 yards west of the carpet and 11 north, and its glaze is turquoise.
  dome = color_near_carpet(tab, -40.0, -42.0)
  beside = color_near_carpet(tab, -48.0, -42.0)
  expect dome.g > dome.r + 80 and beside.g < beside.r
}

// Whether the orange rim of a lantern is in line with the carpet, between these distances below it.
fn is_lantern_between(tab: BrowserTab, from: Int, to: Int) -> Bool {
  orange = TestColor { r: 0xff, g: 0x9d, b: 0x3c, a: 255 }
  any y in from..to { color_near_carpet(tab, 2.4, F64(y)) == orange }
}

test "a lantern hangs in the sky until it's picked up" {
  set_time_limit(120s)
  tab = open_game()

  // It's 30 yards from the gate, so it's 10 yards ahead at first, and then 7 behind.
  hold_until(tab, "up", () => gauges(tab).under_you <= 496)
  expect is_lantern_between(tab, -46, -30)
  hold_until(tab, "up", () => gauges(tab).under_you <= 479)
  expect not is_lantern_between(tab, 18, 40)
}

// Whether the thread has this color where it passes 8 yards behind the carpet.
fn is_thread(tab: BrowserTab, color: TestColor) -> Bool {
  any pixel in -6..=6 { color_near_carpet(tab, F64(pixel) / 6.0, 32.0) == color }
}

test "the thread has the colors of the stitches that it took" {
  set_time_limit(120s)
  tab = open_game()

  // The last row is all walnut, and the third from last is ivory between its borders.
  hold_until(tab, "up", () => gauges(tab).under_you <= 500)
  expect is_thread(tab, walnut) and not is_thread(tab, ivory)
  hold_until(tab, "up", () => gauges(tab).under_you <= 463)
  expect is_thread(tab, ivory) and not is_thread(tab, walnut)
}

test "a spire's thread trails beside the gate's, in the colors that its own run took" {
  set_time_limit(120s)
  tab = open_game()
  brush_first_spire(tab)
  hold_until(tab, "down", () => gauges(tab).under_you < 455)

  // Six yards north of the carpet, the spire's thread has come to the madder field, and the gate's,
  // which is east of it, is still in the border of indigo and gold.
  across = List.filled_by(100, pixel => color_near_carpet(tab, 8.0 + F64(pixel) / 6.0, -24.0))
  spires = across.find(madder) else panic("the spire's thread isn't there")
  expect across[spires + 12..].any(color => color == indigo or color == gold)
  expect not across[spires + 12..].has(madder)
}

// The sky's colors along a row of pixels.
fn colors_across(tab: BrowserTab, y: Int, from: Int, to: Int) -> List<TestColor> {
  List.filled_by(to - from, x => tab.color_at(sky, F64(from + x), F64(y)))
}

// How many pixels there are from the first thread's pale strand to the last's. Its edges are
// under a pixel wide, so they blend with the streets.
fn spread_of_threads(row: [TestColor]) -> Int {
  pale = row.map(color => color.g > 135)
  (pale.find_last_where(it => it) else panic("there's no thread")) - (pale.find(true) else 0)
}

test "a snipped spire loses its glow and its thread, which is left behind in its colors" {
  set_time_limit(120s)
  tab = open_game()
  brush_first_spire(tab)
  hold(tab, "down", 2s)
  tab.press("space")
  wait(3s)

  // The dome is at 607 across and 107 down, and its thread hangs in front of the tower.
  glow = tab.color_at(sky, 651.0, 107.0)
  expect colors_across(tab, 230, 575, 610).has(indigo)
  tab.press("x")
  wait(200ms)
  expect tab.color_at(sky, 651.0, 107.0).r < glow.r - 30
  expect not colors_across(tab, 230, 575, 610).has(indigo)
  expect colors_across(tab, 400, 500, 600).has(madder)
  expect spread_of_threads(colors_across(tab, 380, 500, 600)) > 10

  // Eight yards on, only the gate's thread comes to the carpet.
  hold(tab, "down", 1500ms)
  expect every y in [350, 380, 410] { spread_of_threads(colors_across(tab, y, 420, 520)) < 8 }
}

// Looks down a whole stitch of the field, since part of each one is in shadow.
fn is_nose_bright(tab: BrowserTab) -> Bool {
  any pixel in 0..6 {
    color_near_carpet(tab, 0.0, -6.0 - F64(pixel) / 6.0) == madder
  }
}

// Whether the shading's stripes cross the carpet, this far below the middle of the cloth.
fn is_striped(tab: BrowserTab, y: F64) -> Bool {
  stripe = TestColor { r: 0xa9, g: 0xa2, b: 0xe0, a: 255 }
  any pixel in -30..30 {
    color = color_near_carpet(tab, F64(pixel) / 6.0, y)
    (color.r - stripe.r).abs() + (color.g - stripe.g).abs() + (color.b - stripe.b).abs() < 60
  }
}

// Whether the white ring's right side is between these distances below the middle of the cloth.
fn is_ring_between(tab: BrowserTab, from: Int, to: Int) -> Bool {
  any pixel in from * 6..to * 6 { color_near_carpet(tab, 1.2, F64(pixel) / 6.0).b > 240 }
}

test "a piece that's cut off is counted apart, fades, and takes its lift with it" {
  set_time_limit(120s)
  tab = open_game()
  brush_first_spire(tab)
  hold_until(tab, "down", () => gauges(tab).under_you < 385)
  expect gauges(tab).cut_in is none and is_nose_bright(tab) and not is_striped(tab, -10.0)

  // The nose is shaded once its cut is near, and the rider's end isn't.
  hold_until(tab, "down", () => gauges(tab).under_you < 350)
  lift_before = gauges(tab).lift
  expect gauges(tab).cut_off is none
  expect not is_nose_bright(tab) and is_striped(tab, -9.0) and not is_striped(tab, 6.0)

  hold_until(tab, "down", () => gauges(tab).cut_off is not none)
  Gauges { under_you, cut_off: some(cut_off), in_threads, lift, .. } =
    gauges(tab) else panic("nothing is cut off")
  expect cut_off > 150 and under_you + cut_off + in_threads == 513
  expect lift < lift_before / 2
  expect not is_nose_bright(tab) and not is_striped(tab, -7.0) and gauges(tab).cut_in is none

  // The ring has gone to the middle of the tail piece, and the bar has the gauges' proportions.
  expect is_ring_between(tab, 4, 8) and not is_ring_between(tab, -2, 3)
  widths = tab.bounding_boxes(css(".tally span")).map(part => part.width)
  for index, stitches in [under_you, cut_off, in_threads] {
    expect (widths[index] / widths.sum() * 513.0).is_near(F64(stitches), 3.0)
  }
}
