// Which part of the world is on the screen.
import ../rules/vector { Vector }

// `focus` is in yards, and `screen` is in pixels.
pub data Camera { focus: Vector, screen: Vector }

// A screen of any shape shows the same area.
pub fn Camera.pixels_per_yard(self) -> F64 { max((@screen.x * @screen.y).sqrt() / 38.0, 1.0) }

// The focus is shown a little below the middle, since most of the flying is northward.
pub fn Camera.focus_pixel(self) -> Vector { Vector { x: @screen.x * 0.5, y: @screen.y * 0.56 } }

pub fn Camera.to_pixel(self, place: Vector) -> Vector {
  @focus_pixel() + (place - @focus) * @pixels_per_yard()
}

pub fn Camera.to_place(self, pixel: Vector) -> Vector {
  @focus + (pixel - @focus_pixel()) / @pixels_per_yard()
}

// Whether a place is on the screen, or within `margin` yards of it.
pub fn Camera.sees(self, place: Vector, margin: F64) -> Bool {
  (pixel, extra) = (@to_pixel(place), margin * @pixels_per_yard())
  -extra < pixel.x < @screen.x + extra and -extra < pixel.y < @screen.y + extra
}
