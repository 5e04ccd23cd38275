import test_tabs { BoundingBox, BrowserTab, TestColor, becomes_true, css, role, wait }
import ./helpers {
  Gauges, brush_first_spire, choose_flight, click_sky, fly_until_cut_is_near, frayed_in_row, gauges,
  gauges_at_takeoff, hint, hold, hold_mouse, hold_until, is_rider_at, now, open_game,
}
import ./rules/level { Level }

with test_tabs

test "the gauges start from a whole carpet" {
  set_time_limit(120s)
  tab = open_game()
  expect gauges(tab) == gauges_at_takeoff
  expect hint(tab) == "Move the rider toward the top of the carpet to set off."
  hold(tab, "up", 1s)
  expect hint(tab) == "Gather the lanterns, and land on the terrace to the north."
}

test "what the carpet loses shows up in the thread, and a lantern is counted" {
  set_time_limit(120s)
  tab = open_game()
  hold_until(tab, "up", () => hint(tab) == "A lantern! 2 to go.")
  left = gauges(tab).under_you

  // The lantern is 30 yards from the gate and is picked up from 3.8, and 4 yards are slack.
  expect 489 <= left <= 490
  expect gauges(tab) is Gauges { threads: 1, cut_off: none, lanterns: "1 of 3", .. }
  expect gauges(tab).in_threads == 513 - left
}

test "the advice counts the lanterns down, and then sends him to the terrace" {
  set_time_limit(120s)
  tab = open_game()
  hold_until(tab, "up", () => gauges(tab).lanterns == "1 of 3")
  click_sky(tab, -110.0, -300.0)
  expect becomes_true(20s, () => gauges(tab).lanterns == "2 of 3")
  expect hint(tab) == "A lantern! 1 to go."
  click_sky(tab, 200.0, -300.0)
  expect becomes_true(20s, () => gauges(tab).lanterns == "3 of 3")
  expect hint(tab) == "That's every lantern. Now for the terrace." and gauges(tab).threads == 1
}

test "a brush is reported, and flying back unhooks it as the hint says" {
  set_time_limit(120s)
  tab = open_game()

  // Due north of the gate, the way passes just east of a great dome.
  hold_until(tab, "up", () => hint(tab).starts_with("A spire has caught the left edge."))
  expect gauges(tab) is Gauges { threads: 2, cut_off: none, .. }
  hold_until(tab, "down", () => hint(tab) == "The thread is off the spire.")
  expect gauges(tab) is Gauges { threads: 1, cut_off: none, .. }
  tab.press("space")
  wait(5s)
  expect hint(tab) == ""
}

fn pink_figures(tab: BrowserTab) -> List<Text> { tab.texts(css(".gauges dd.low")) }

test "the lift turns as pink as Now when it's under 150%" {
  set_time_limit(120s)
  tab = open_game()
  hold_until(tab, "left", () => gauges(tab).under_you == 243)
  expect gauges(tab).lift == 150 and pink_figures(tab) == ["Now"]
  hold_until(tab, "left", () => gauges(tab).under_you == 242)
  expect gauges(tab).lift == 149 and pink_figures(tab) == ["149%", "Now"]
}

test "the warning comes as lift falls under 100%" {
  set_time_limit(120s)
  tab = open_game()
  hold_until(tab, "left", () => hint(tab).starts_with("You're sinking!"))
  expect gauges(tab) is Gauges { lift: 98 | 99, cut_off: none, .. }
  expect gauges(tab).sinks_in == now
}

const over_a_hole = "The ring is over a hole, so you can't level out. Fly back to mend it."

test "the advice says when the ring is over a hole, until the player steers again" {
  set_time_limit(120s)
  tab = open_game()
  brush_first_spire(tab)
  hold_until(tab, "down", () => gauges(tab).under_you < 400)
  expect hint(tab) == ""
  tab.click("Level out")
  wait(2s)

  // The carpet creeps on and the ring moves, but the line stays.
  before = gauges(tab).under_you
  always(() => hint(tab) == over_a_hole, () => wait(2s))
  expect gauges(tab).under_you < before

  tab.press("left")
  wait(200ms)
  expect hint(tab) == ""
  tab.press("space")
  wait(200ms)
  expect hint(tab) == over_a_hole
  hold_mouse(tab, 0.0, 49.0)
  wait(200ms)
  expect hint(tab) == ""
}

test "the terrace, sinking and news all come before the line about a hole" {
  stuck = Reading { ..Reading.of(Level.palace_gate.take_off()), cannot_level_out: true }
  expect what_to_say(stuck, none) == over_a_hole
  expect what_to_say(stuck, News.freed) == "The thread is off the spire."
  expect what_to_say(Reading { ..stuck, strength: 189 }, none).starts_with("You're sinking!")
  expect what_to_say(Reading { ..stuck, is_over_terrace: true }, none).starts_with("Level out over")
}

test "the advice says how many stitches a cut has taken, and how many a mend gives back" {
  expect describe(:cut(153)) == "Cut in two! 153 stitches no longer hold you up."
  expect describe(:mended(153)) == "Mended. 153 stitches are lifting again."
}

test "leveling out from a corner of a whole carpet says nothing of a hole" {
  set_time_limit(120s)
  tab = open_game()
  tab.key_down("right")
  hold(tab, "down", 1s)
  tab.key_up("right")
  tab.press("space")
  always(() => hint(tab) != over_a_hole, () => wait(2s))
  expect is_rider_at(tab, 0.0, 0.0)
}

const carpet_red = TestColor { r: 0xe0, g: 0x31, b: 0x4b, a: 255 }

test "the map shows the carpet, the thread and the lanterns that are left" {
  set_time_limit(120s)
  tab = open_game()

  // The chart is 50 yards by 115, so a yard is 222 / 127 pixels, and its middle is at (84, 112).
  orange = TestColor { r: 0xff, g: 0xb0, b: 0x3c, a: 255 }
  expect tab.color_at(css(".map"), 84.0, 206.0) == carpet_red
  expect tab.color_at(css(".map"), 87.0, 160.0) == orange
  expect tab.color_at(css(".map"), 84.0, 180.0).a == 0

  hold(tab, "up", 6s)
  expect tab.color_at(css(".map"), 87.0, 160.0).a == 0
  expect tab.color_at(css(".map"), 84.0, 180.0).a > 100
}

test "the map keeps both the course and a carpet that strays far from it in sight" {
  set_time_limit(120s)
  tab = open_game()
  hold_until(tab, "left", () => gauges(tab).under_you == 413)
  terrace_green = TestColor { r: 0x1c, g: 0x7a, b: 0x58, a: 255 }
  expect tab.color_at(css(".map"), 8.0, 185.0) == carpet_red
  expect tab.color_at(css(".map"), 130.0, 44.0) == terrace_green
}

// With only the gate's thread, each stitch that's out is a yard.
fn counts_down_from_takeoff(tab: BrowserTab) -> Bool {
  shown = gauges(tab)
  yards = 513 - shown.under_you
  shown is Gauges { cut_off: none, cut_in: none, .. }
    and shown.sinks_in == 346 - yards
    and shown.under_par_in == if yards < 129 { 129 - yards } else { now }
}

test "the counts follow every yard, out past par and back in" {
  set_time_limit(120s)
  tab = open_game()
  always(
    () => counts_down_from_takeoff(tab),
    () => {
      hold_until(tab, "down", () => gauges(tab).under_you < 382)
      expect gauges(tab).under_par_in == now
      hold_until(tab, "up", () => gauges(tab).under_you > 390)
    },
  )
}

test "each flight counts down to its own par" {
  set_time_limit(120s)
  tab = open_game()
  choose_flight(tab, "The Needle's Eye")
  expect gauges(tab).under_par_in == 513 - 260 + 1
}

// How far down the map this color is, on a line through the carpet once it has left the first
// spire.
fn rows_on_map(tab: BrowserTab, color: TestColor) -> List<F64> {
  List.filled_by(222, y => F64(y + 1)).filter(y => tab.color_at(css(".map"), 48.0, y) == color)
}

test "the map's circle is as far from the carpet as he can fly, and goes when he sinks" {
  set_time_limit(120s)
  tab = open_game()
  fly_until_cut_is_near(tab)
  pink = TestColor { r: 0xff, g: 0x9a, b: 0x8c, a: 255 }
  carpet = rows_on_map(tab, carpet_red)
  (middle, circle) = (carpet.sum() / F64(carpet.size), rows_on_map(tab, pink))

  // A yard is still 222 / 127 pixels.
  radius = F64(gauges(tab).sinks_in) * 222.0 / 127.0
  expect circle.any(y => y < middle) and circle.any(y => y > middle)
  expect circle.all(y => (y - middle).abs().is_near(radius, 1.5))

  hold_until(tab, "up", () => gauges(tab).sinks_in == now)
  expect rows_on_map(tab, pink).is_empty()
}

const move_across = "A cut is coming. Move across, or fly back."
const keep_stronger = "A cut is coming. You'll keep the stronger part."

fn warning(tab: BrowserTab) -> Text { tab.texts(css(".cut-warning")).join("") }

test "the warning comes and goes with its gauge, and its words don't change with the yards" {
  set_time_limit(120s)
  tab = open_game()
  expect tab.attribute(css(".cut-warning"), "role") == "alert"
  always(
    () => warning(tab) == if gauges(tab).cut_in is none { "" } else { move_across },
    () => {
      fly_until_cut_is_near(tab)
      expect gauges(tab).cut_in == 30 and tab.texts(role(:alert)).has(move_across)
      expect hint(tab) == "A spire has caught the nose. Fly back to unhook it."
      hold_until(tab, "up", () => gauges(tab).cut_in == 1)
      expect gauges(tab).sinks_in == 1
      hold_until(tab, "up", () => gauges(tab).cut_in != 1)
    },
  )

  expect hint(tab).starts_with("You're sinking!") and gauges(tab).sinks_in == now
  expect warning(tab) == ""
}

test "moving across changes the warning, and flying back takes it away" {
  set_time_limit(120s)
  tab = open_game()
  fly_until_cut_is_near(tab)

  // The thread trails a little west of south.
  hold_mouse(tab, -116.0, 389.0)
  expect becomes_true(3s, () => warning(tab) == keep_stronger)
  expect becomes_true(10s, () => warning(tab) == "")
  expect gauges(tab).cut_in is none and gauges(tab).under_you > 317
}

test "the forecast stands still in a pause, and starting over begins it afresh" {
  set_time_limit(120s)
  tab = open_game()
  fly_until_cut_is_near(tab)
  before = gauges(tab)
  tab.click("Pause")
  wait(5s)
  expect gauges(tab) == before and warning(tab) == move_across
  tab.click("Start over")
  wait(300ms)
  expect gauges(tab) == gauges_at_takeoff and warning(tab) == ""
  expect frayed_in_row(tab, 26) == [0, 1, 2, 3, 4, 5, 6, 7, 8, 9]
}

// All that a carpet of any shape could cover. The camera follows the middle of the cloth, which may
// be at any edge of it, and the rider is 6.5 stitches tall and 3.5 to each side.
fn room_for_carpet(width: F64, height: F64) -> BoundingBox {
  stitch = (width * height).sqrt() / 38.0 / 4.0
  BoundingBox {
    x: width / 2.0 - 22.0 * stitch,
    y: height * 0.56 - 33.0 * stitch,
    width: 44.0 * stitch,
    height: 61.0 * stitch,
  }
}

fn expect_all_in_the_clear(tab: BrowserTab) {
  for (width, height) in [(360, 640), (800, 360)] {
    tab.resize(width, height)
    var boxes = tab.bounding_boxes(css(".gauges, .map, .hint, .cut-warning, footer button"))
    expect boxes.size == 8

    // There has to be room for one more gauge, since "Cut off" comes and goes.
    boxes[0].height += tab.bounding_boxes(css(".gauges dd"))[0].height + 2.0
    boxes.push(room_for_carpet(F64(width), F64(height)))
    for at, box in boxes {
      expect box.x >= 0.0 and box.x + box.width <= F64(width)
      expect box.y >= 0.0 and box.y + box.height <= F64(height)
      expect not boxes[..at].any(other => other.overlaps(box))
    }

    // No gauge takes a second line.
    expect tab.bounding_boxes(css(".gauges dt, .gauges dd")).all(box => box.height < 20.0)
    expect not tab.overflows_horizontally(css(".gauges"))
    expect not tab.overflows_horizontally(css(".cut-warning"))
  }
}

test "on a phone, either warning and every gauge are whole, and clear of the carpet" {
  set_time_limit(120s)
  tab = open_game(has_touch: each(false, true))
  brush_first_spire(tab)
  (key, words) = each(("up", move_across), ("down", keep_stronger))
  hold_until(tab, key, () => warning(tab) == words)
  expect_all_in_the_clear(tab)
}

test "so are the longest title and the longest advice" {
  set_time_limit(120s)
  tab = open_game(has_touch: each(false, true))
  choose_flight(tab, "Lamp Sellers' Alleys")
  expect_all_in_the_clear(tab)
}

test "in a larger window, the warning keeps clear of the buttons" {
  set_time_limit(120s)
  tab = open_game()
  brush_first_spire(tab)
  hold_until(tab, "down", () => warning(tab) == keep_stronger)
  for width in [840, 912, 1024, 1400] {
    tab.resize(width, 600)
    words = tab.bounding_box(css(".cut-warning"))
    expect not tab.bounding_boxes(css(".gauges, footer button")).any(box => box.overlaps(words))
  }
}

test "each of the flight's buttons is big enough for a thumb" {
  set_time_limit(120s)
  tab = open_game(has_touch: each(false, true))
  expect tab.bounding_boxes(css("footer button")).all(box => min(box.width, box.height) >= 44.0)
}
