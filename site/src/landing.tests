import json
import test_tabs { BrowserTab, TestColor, becomes_true, css, wait }
import ./helpers {
  brush_first_spire, choose_flight, expect_dialog_to_fit, gauges, gold, hint, hold_until,
  is_frayed_between, is_rider_at, is_wisp, land_on_cut_carpet, land_on_terrace, madder, open_game,
  walnut,
}
import ./rules/gallery { Gallery }
import ./rules/grid { all_cells }

with test_tabs

fn figures(tab: BrowserTab) -> List<Int> {
  tab.texts(css(".landing dd")).map(text => text.to_int() else panic("that isn't a number"))
}

// The picture is 26 stitches wide and 34 high, and the rug is in its middle.
fn picture_color(tab: BrowserTab, x: F64, y: F64) -> TestColor {
  stitch = tab.bounding_box(css("#rug")).height / 34.0
  tab.color_at(css("#rug"), x * stitch, y * stitch)
}

fn rug_color(tab: BrowserTab, column: Int, row: Int) -> TestColor {
  picture_color(tab, F64(column) + 4.0, F64(row) + 3.8)
}

test "the landing shows the rug that's left, and accounts for every stitch" {
  set_time_limit(120s)
  tab = open_game()
  land_on_terrace(tab)

  // The gate's thread is about 106 yards long, and the dome's about 32.
  [under, cut_off, in_threads] = figures(tab) else panic("there should be three figures")
  expect 132 <= in_threads <= 144 and cut_off == 0 and under + in_threads == 513
  expect tab.texts(css(".share")) == ["{under * 100 / 513}% of the rug is still under you"]
  expect tab.texts(css(".landing li.met")) == ["Reach the terrace"]
  expect tab.is_visible("Bring every lantern (1 of 3)")

  // The whole rug has gold in all four corners, but the tail has gone and so has the dome's corner.
  expect rug_color(tab, 17, 1) == gold and rug_color(tab, 5, 18) == madder
  expect rug_color(tab, 1, 25) != gold and rug_color(tab, 1, 1) != gold

  // The coil lies where the tail was, and has the walnut of the last row at its heart.
  expect rug_color(tab, 17, 26) == walnut

  tab.press("space")
  tab.click("Save the rug")
  wait(1s)
  expect tab.downloads().map(file => file.name) == ["what-was-left.png"]

  tab.click("Next flight")
  expect tab.is_visible("Lamp Sellers' Alleys") and gauges(tab).under_you == 513
}

test "the marks go at the landing, from the sky and from the rug's picture" {
  set_time_limit(120s)
  tab = open_game()
  hold_until(tab, "up", () => hint(tab) == "Level out over the terrace to land.")
  expect is_frayed_between(tab, 7, 12)
  land_on_terrace(tab)
  wait(300ms)
  expect not is_frayed_between(tab, 7, 12)

  // The gate's run has come to these rows.
  expect not any row in 19..=21 {
    any tenth in 35..225 {
      is_wisp(picture_color(tab, F64(tenth) / 10.0, F64(row) + 4.0))
    }
  }
}

test "a fall earns nothing, and the next try starts whole and still, whatever keys were down" {
  set_time_limit(4m)
  tab = open_game()
  tab.key_down("left")
  expect becomes_true(70s, () => tab.is_visible("Down in the streets"))
  expect figures(tab).sum() == 513 and figures(tab)[0] < 190
  expect tab.has_text(css(".landing"), "Too little was left to carry you.")
  expect tab.count(css(".landing li")) == 0 and not tab.is_visible("Next flight")

  tab.click("Fly again")
  wait(1s)
  expect is_rider_at(tab, 0.0, 0.0) and gauges(tab).under_you == 513
}

test "a straight flight through the alleys makes par, but misses the lanterns" {
  set_time_limit(4m)
  tab = open_game()
  choose_flight(tab, "Lamp Sellers' Alleys")
  land_on_terrace(tab)
  expect tab.texts(css(".landing li.met")) == ["Reach the terrace", "Keep 380 stitches under you"]
  tab.press("escape")
  expect tab.count(css(".won")) == 2 and tab.count(css("nav button:nth-child(2) .won")) == 2
}

test "a piece that's cut off isn't in the landing's share, or in the rug that's kept" {
  set_time_limit(120s)
  tab = open_game()
  land_on_cut_carpet(tab)

  // Eight rows are 152 stitches, or 29.6% of 513.
  [under, cut_off, in_threads] = figures(tab) else panic("there should be three figures")
  expect under == 152 and cut_off > 100 and under + cut_off + in_threads == 513
  expect tab.texts(css(".share")) == ["29% of the rug is still under you"]

  // Both of these are madder in the design, but the second is cut off. It has faded to three tenths
  // of its red, which is 179, over that of the warp on the floor, which is 74 or 79.
  expect rug_color(tab, 13, 6) == madder and 105 <= rug_color(tab, 13, 18).r <= 110

  // The coil's heart is all walnut from the last row, since that left first.
  heart = List.filled_by(17, tenth => picture_color(tab, 19.4 + F64(tenth) / 10.0, 29.9))
  expect heart.has(walnut) and heart.all(color => color.r <= walnut.r and color.b <= walnut.b)

  saved = json.decode<Gallery>(tab.stored(:local, "gallery") else "")
  expect saved.rugs.size == 1
    and saved.rugs.get(:palace_gate) is some(rug)
    and rug.stars == 1
    and rug.cells.sorted() == all_cells[..152]
  tab.click("All flights")
  expect tab.texts(css("nav small"))[0] == "29%"
}

test "a fall after a cut says so, and leaves nothing in the gallery" {
  set_time_limit(120s)
  tab = open_game()
  brush_first_spire(tab)
  tab.key_down("up")
  expect becomes_true(60s, () => tab.is_visible("Down in the streets"))
  expect figures(tab)[1] > figures(tab)[0]
  expect tab.has_text(css(".landing"), "A run cut you off from the larger piece.")
  tab.click("All flights")
  expect tab.texts(css("nav small")) == List.filled(6, "Not landed yet")
}

test "on a phone that's on its side, all four buttons are whole without scrolling" {
  set_time_limit(120s)
  tab = open_game(has_touch: each(false, true))
  land_on_terrace(tab)
  expect tab.count(css(".landing button")) == 4
  expect_dialog_to_fit(tab, 800, 360, css(".landing :is(button, .eyebrow, #rug)"), 6)
}
