// What the picture shows, and how a place in the window maps into it.
import page
import ./floor { Point, Stance }

// The picture is far wider than any window, and is cropped at the sides to fit. So its scale goes
// by its height alone, and x = 0 is always in the middle.
pub const top = -242.0
pub const height = 270.0
pub const view_box = "-900 {top} 1800 {height}"

pub fn pixels_per_centimeter(scene: page.Rect) -> F64 { scene.height / height }

pub fn from_window(scene: page.Rect, x: F64, y: F64) -> Point {
  scale = pixels_per_centimeter(scene)
  Point { x: (x - scene.x - scene.width / 2.0) / scale, y: (y - scene.y) / scale + top }
}

// Keeps the cart in view. A tilted one leans out of the middle and dips a wheel, so the camera
// makes room.
// `pulled_back` runs from 0 for a close look to 1 for a view of the ramp ahead.
pub fn following(cart: Stance, pulled_back: F64 = 0.0) -> Text {
  lean = cart.degrees.to_radians().sin()
  eased = pulled_back * pulled_back * (3.0 - 2.0 * pulled_back)
  shift = Point { x: -80.0 * lean, y: -60.0 * lean.abs() - 48.0 * eased }.minus(cart.at)
  "scale({(1.0 - 0.3 * eased).round_to(4)}) translate({shift.text()})"
}
