// What the page tests share.
import test_tabs { BrowserTab, TestColor, becomes_true, css, open_blank_tab, role, wait }

pub const gold = TestColor { r: 0xf5, g: 0xb7, b: 0x31, a: 255 }
pub const walnut = TestColor { r: 0x4a, g: 0x1d, b: 0x2e, a: 255 }
pub const ivory = TestColor { r: 0xf6, g: 0xea, b: 0xd0, a: 255 }
pub const madder = TestColor { r: 0xb3, g: 0x26, b: 0x3a, a: 255 }
pub const indigo = TestColor { r: 0x27, g: 0x40, b: 0x8f, a: 255 }

pub const sky = css(".sky")

// In the window that `open_game` makes, the middle of the cloth is at this pixel, and a stitch is
// this many pixels wide. A yard is four stitches.
const middle_x = 456.0
const middle_y = 511.0
pub const stitch_pixels = 6.0

// Takes off on the first flight, in a window where nothing ripples.
pub fn open_game(has_touch: Bool = false) -> BrowserTab {
  tab = open_blank_tab()
  if has_touch { tab.add_touch_screen() }
  tab.resize(912, 912)
  tab.set_reduced_motion(true)
  tab.set_frame_rate(10)
  tab.visit("/")
  tab.click("Take off")
  wait(300ms)
  tab
}

pub fn start_over(tab: BrowserTab) {
  tab.click("Pause")
  tab.click("Start over")
}

pub fn go_to_title(tab: BrowserTab) {
  tab.click("Pause")
  tab.click("All flights")
}

pub fn choose_flight(tab: BrowserTab, title: Str) {
  go_to_title(tab)
  tab.click(css("nav strong", text: title))
}

// These three point at the sky, this many pixels right of the middle of the cloth and below it.
pub fn move_mouse(tab: BrowserTab, right: F64, down: F64) {
  tab.point_at(sky, middle_x + right, middle_y + down)
}

pub fn hold_mouse(tab: BrowserTab, right: F64, down: F64) {
  move_mouse(tab, right, down)
  tab.pointer_down()
}

pub fn click_sky(tab: BrowserTab, right: F64, down: F64) {
  hold_mouse(tab, right, down)
  tab.pointer_up()
}

// The sky's color at this many stitches from the middle of the cloth. It looks just above that
// point, where a stitch has no shading.
pub fn color_near_carpet(tab: BrowserTab, x: F64, y: F64) -> TestColor {
  tab.color_at(sky, middle_x + x * stitch_pixels, middle_y - 1.0 + y * stitch_pixels)
}

// Only the white ring is as white as a frayed stitch's wisp.
pub fn is_wisp(color: TestColor) -> Bool { color.g > 215 and color.b >= color.g and color.r > 215 }

// The columns of a whole carpet that are frayed in this row. Both are counted from 0.
pub fn frayed_in_row(tab: BrowserTab, row: Int) -> List<Int> {
  List.filled_by(19, column => column).filter(column => {
    is_wisp(color_near_carpet(tab, F64(column - 9) - 2.0 / stitch_pixels, F64(row - 13)))
  })
}

// Whether anything is frayed between these distances below the middle of the cloth.
pub fn is_frayed_between(tab: BrowserTab, from: Int, to: Int) -> Bool {
  any y in from * 2..to * 2 {
    any x in -60..60 { is_wisp(color_near_carpet(tab, F64(x) / 6.0, F64(y) / 2.0)) }
  }
}

pub fn hold(tab: BrowserTab, key: Str, time: Duration) {
  tab.key_down(key)
  wait(time)
  tab.key_up(key)
}

// Holds a key until something happens, which it has to within a minute.
pub fn hold_until(tab: BrowserTab, key: Str, has_happened: fn() -> Bool) {
  tab.key_down(key)
  expect becomes_true(60s, has_happened)
  tab.key_up(key)
}

// What the gauges say. Those that come and go are none while they aren't shown.
pub data Gauges {
  under_you: Int,
  cut_off: Int? = none,
  threads: Int,
  in_threads: Int,
  lift: Int,
  lanterns: Text,
  sinks_in: Int,
  under_par_in: Int,
  cut_in: Int? = none,
}

// The yards of a countdown that says "Now".
pub const now = 0

// The first design has 46 gold stitches, so it lifts 513 + 2 × 46 = 605, and the rider is 190.
pub const gauges_at_takeoff = Gauges {
  under_you: 513,
  threads: 1,
  in_threads: 0,
  lift: 318,
  lanterns: "0 of 3",
  sinks_in: 346,
  under_par_in: 129,
}

// This fails the test unless each gauge is in its place, with its own name and unit.
pub fn gauges(tab: BrowserTab) -> Gauges {
  var unread = tab.texts(css(".gauges dt, .gauges dd"))
  under_you = number(read_gauge(edit unread, "Under you"))
  cut_off = if unread[0] == "Cut off" { number(read_gauge(edit unread, "Cut off")) } else { none }
  threads = number(unread[0].split(' ').list()[1])
  threads_name = if threads == 1 { "In 1 thread" } else { "In {threads} threads" }
  in_threads = number(read_gauge(edit unread, threads_name))
  lift = number(read_gauge(edit unread, "Lift"), unit: "%")
  lanterns = read_gauge(edit unread, "Lanterns")
  sinks_in = yards(read_gauge(edit unread, "Sinks in"))
  under_par_in = yards(read_gauge(edit unread, "Under par in"))
  cut_in = if unread.is_empty() { none } else { yards(read_gauge(edit unread, "Cut in")) }
  expect unread.is_empty()
  Gauges { under_you, cut_off, threads, in_threads, lift, lanterns, sinks_in, under_par_in, cut_in }
}

// Takes a gauge's name and figure off the front of the list.
fn read_gauge(edit unread: List<Text>, name: Str) -> Text {
  expect unread.remove(0) == name
  unread.remove(0)
}

fn number(figure: Str, unit: Str = "") -> Int {
  value = figure.strip_suffix(unit)?.to_int() else panic("that isn't a number with its unit")
  expect figure == "{value}{unit}"
  value
}

fn yards(figure: Str) -> Int {
  if figure == "Now" { return now }
  expect figure != "0 yd"
  number(figure, unit: " yd")
}

pub fn hint(tab: BrowserTab) -> Text { tab.texts(role(:status)).join("") }

// Whether the rider is sitting this many stitches from the middle of the cloth. It looks for his
// purple trousers.
pub fn is_rider_at(tab: BrowserTab, x: F64, y: F64) -> Bool {
  color_near_carpet(tab, x, y + 0.7) == TestColor { r: 0x7b, g: 0x3f, b: 0xa0, a: 255 }
}

// The middle of the cloth moves as the tail unravels, so this looks up and down for him.
pub fn is_rider_in_rows(tab: BrowserTab, x: F64, first: Int, last: Int) -> Bool {
  any half in 2 * first..=2 * last { is_rider_at(tab, x, F64(half) / 2.0) }
}

// Resizes the window. The dialog has to be within its height, with all these parts whole inside it.
pub fn expect_dialog_to_fit(tab: BrowserTab, width: Int, height: Int, parts: Str, count: Int) {
  tab.resize(width, height)
  wait(500ms)
  (dialog, boxes) = (tab.bounding_box(css("dialog")), tab.bounding_boxes(parts))
  expect boxes.size == count and dialog.y >= 0.0 and dialog.y + dialog.height <= F64(height)
  for part in boxes {
    expect part.x > dialog.x and part.x + part.width < dialog.x + dialog.width
    expect part.y > dialog.y and part.y + part.height < dialog.y + dialog.height
  }
}

// Flies due north. On the first course, that picks up one lantern and brushes one dome.
pub fn land_on_terrace(tab: BrowserTab) {
  hold_until(tab, "up", () => hint(tab) == "Level out over the terrace to land.")
  tab.press("space")
  expect becomes_true(10s, () => tab.is_visible("Safe on the terrace"))
}

// Drifts sideways into the first spire, so that its run starts halfway down the left edge.
pub fn brush_first_spire(tab: BrowserTab) {
  press_against_first_spire(tab)
  tab.key_up("left")
}

// This leaves Left held.
pub fn press_against_first_spire(tab: BrowserTab) {
  hold(tab, "up", 1s)
  tab.press("space")
  wait(3s)
  tab.key_down("left")
  expect becomes_true(60s, () => gauges(tab) is Gauges { threads: 2, cut_off: none, .. })
}

// Goes north from the first spire, and brushes two more on the way.
pub fn fly_until_cut_is_near(tab: BrowserTab) {
  brush_first_spire(tab)
  hold_until(tab, "up", () => gauges(tab).cut_in is not none)
}

// Brushes the first spire, and flies on to the terrace east of the dome. The spire's run cuts the
// carpet on the way, and leaves the rider on its first eight rows.
pub fn land_on_cut_carpet(tab: BrowserTab) {
  brush_first_spire(tab)
  tab.key_down("up")
  wait(700ms)
  hold(tab, "right", 800ms)
  expect becomes_true(20s, () => gauges(tab).under_you < 350)
  hold(tab, "left", 200ms)
  tab.key_up("up")
  land_on_terrace(tab)
}
