// What the picture shows, and how a place in the window maps into it.
import page
import ./floor { Point, Stance }

// This much is always in view, in the middle of the picture. A window of another shape shows more
// of the lobby around it.
pub const top = -242.0
pub const height = 270.0
const width = 280.0
pub const view_box = "{-width / 2.0} {top} {width} {height}"

pub fn pixels_per_centimeter(scene: page.Rect) -> F64 {
  min(scene.width / width, scene.height / height)
}

pub fn from_window(scene: page.Rect, x: F64, y: F64) -> Point {
  scale = pixels_per_centimeter(scene)
  Point {
    x: (x - scene.x - scene.width / 2.0) / scale,
    y: (y - scene.y - scene.height / 2.0) / scale + top + height / 2.0,
  }
}

// Keeps the cart in view. A tilted one leans out of the middle and dips a wheel, so the camera
// makes room.
// `pulled_back` runs from 0 for a close look to 1 for a view of the ramp ahead.
pub fn following(cart: Stance, pulled_back: F64 = 0.0) -> Text {
  lean = cart.degrees.to_radians().sin()
  eased = pulled_back * pulled_back * (3.0 - 2.0 * pulled_back)
  shift = Point { x: -80.0 * lean, y: -60.0 * lean.abs() - 48.0 * eased }.minus(cart.at)
  "scale({(1.0 - 0.3 * eased).round_to(4)}) translate({shift.text()})"
}
