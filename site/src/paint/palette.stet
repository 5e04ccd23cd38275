// The colors that more than one file paints with. The wools are in rules/dye.stet.
pub const ink = "#1d0f24"
pub const undyed = "#e9d9b4"
pub const stone = "#d9b48f"
pub const lamplight = "#f3b55c"
