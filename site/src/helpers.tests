// What the page tests share.
import test_tabs { BrowserTab, TestColor, becomes_true, css, open_blank_tab, role, wait }

pub const gold = TestColor { r: 0xf5, g: 0xb7, b: 0x31, a: 255 }
pub const walnut = TestColor { r: 0x4a, g: 0x1d, b: 0x2e, a: 255 }
pub const ivory = TestColor { r: 0xf6, g: 0xea, b: 0xd0, a: 255 }
pub const madder = TestColor { r: 0xb3, g: 0x26, b: 0x3a, a: 255 }
pub const indigo = TestColor { r: 0x27, g: 0x40, b: 0x8f, a: 255 }

// In this window a yard is 24 pixels and a stitch is 6, the middle of the cloth is at 456 across
// and 511 down, and nothing ripples.
pub fn open_game(has_touch: Bool = false) -> BrowserTab {
  tab = open_blank_tab()
  if has_touch { tab.add_touch_screen() }
  tab.resize(912, 912)
  tab.set_reduced_motion(true)
  tab.set_frame_rate(10)
  tab.visit("/")
  tab.click("Take off")
  wait(300ms)
  tab
}

// The sky's color at this many stitches from the middle of the cloth. It looks just above that
// point, where a stitch has no shading.
pub fn color_near_carpet(tab: BrowserTab, x: F64, y: F64) -> TestColor {
  tab.color_at(css(".sky"), 456.0 + x * 6.0, 510.0 + y * 6.0)
}

// Only the white ring is as white as a frayed stitch's wisp.
pub fn is_wisp(color: TestColor) -> Bool { color.g > 215 and color.b >= color.g and color.r > 215 }

// The columns of a whole carpet that are frayed in this row. Both are counted from 1.
pub fn frayed_in_row(tab: BrowserTab, row: Int) -> List<Int> {
  List.filled_by(19, column => column + 1).filter(column => {
    is_wisp(color_near_carpet(tab, F64(column - 10) - 2.0 / 6.0, F64(row - 14)))
  })
}

// Whether anything is frayed between these distances below the middle of the cloth.
pub fn is_frayed_between(tab: BrowserTab, from: Int, to: Int) -> Bool {
  any y in from * 2..to * 2 {
    any x in -60..60 { is_wisp(color_near_carpet(tab, F64(x) / 6.0, F64(y) / 2.0)) }
  }
}

pub fn hold(tab: BrowserTab, key: Str, time: Duration) {
  tab.key_down(key)
  wait(time)
  tab.key_up(key)
}

// Holds a key until something happens, which it has to within a minute.
pub fn hold_until(tab: BrowserTab, key: Str, has_happened: fn() -> Bool) {
  tab.key_down(key)
  expect becomes_true(60s, has_happened)
  tab.key_up(key)
}

pub fn gauges(tab: BrowserTab) -> List<Text> {
  (names, values) = (tab.texts(css(".gauges dt")), tab.texts(css(".gauges dd")))
  List.filled_by(names.size, i => "{names[i]}: {values[i]}")
}

// The first design has 46 gold stitches, so it lifts 513 + 2 × 46 = 605, and the rider is 190.
pub const gauges_at_takeoff: List<Text> = [
  "Under you: 513",
  "In 1 thread: 0",
  "Lift: 318%",
  "Lanterns: 0 of 3",
  "Sinks in: 346 yd",
  "Under par in: 129 yd",
]

// What a gauge reads, if it's there.
pub fn gauge(tab: BrowserTab, name: Str) -> Text? {
  at = try tab.texts(css(".gauges dt")).find_where(it => it == name)
  tab.texts(css(".gauges dd"))[at]
}

pub fn yards_on(tab: BrowserTab, name: Str) -> Int {
  gauge(tab, name)?.strip_suffix(" yd")?.to_int() else panic("that gauge has no yards")
}

pub fn stitches_under_rider(tab: BrowserTab) -> Int {
  tab.texts(css(".gauges dd"))[0].to_int() else panic("the first gauge isn't a number")
}

pub fn hint(tab: BrowserTab) -> Text { tab.texts(role(:status)).join("") }

// Whether the rider is sitting this many stitches from the middle of the cloth. It looks for his
// purple trousers.
pub fn is_rider_at(tab: BrowserTab, x: F64, y: F64) -> Bool {
  color_near_carpet(tab, x, y + 0.7) == TestColor { r: 0x7b, g: 0x3f, b: 0xa0, a: 255 }
}

// Flies due north. On the first course, that picks up one lantern and brushes one dome.
pub fn land_on_terrace(tab: BrowserTab) {
  hold_until(tab, "up", () => hint(tab) == "Level out over the terrace to land.")
  tab.press("space")
  expect becomes_true(10s, () => tab.is_visible("Safe on the terrace"))
}

// Drifts sideways into the first spire, so that its run starts halfway down the left edge.
pub fn brush_first_spire(tab: BrowserTab) {
  press_against_first_spire(tab)
  tab.key_up("left")
}

// This leaves Left held.
pub fn press_against_first_spire(tab: BrowserTab) {
  hold(tab, "up", 1s)
  tab.press("space")
  wait(3s)
  tab.key_down("left")
  expect becomes_true(60s, () => gauges(tab)[1].starts_with("In 2 threads"))
}

// Goes north from the first spire, and brushes two more on the way.
pub fn fly_until_cut_is_near(tab: BrowserTab) {
  brush_first_spire(tab)
  hold_until(tab, "up", () => gauge(tab, "Cut in") is not none)
}

// Brushes the first spire, and flies on to the terrace east of the dome. The spire's run cuts the
// carpet on the way, and leaves the rider on its first eight rows.
pub fn land_on_cut_carpet(tab: BrowserTab) {
  brush_first_spire(tab)
  tab.key_down("up")
  wait(700ms)
  hold(tab, "right", 800ms)
  expect becomes_true(20s, () => stitches_under_rider(tab) < 350)
  hold(tab, "left", 200ms)
  tab.key_up("up")
  land_on_terrace(tab)
}
