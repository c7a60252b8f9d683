// What the picture shows, and how a place in the window maps into it.
import page
import ./floor { Point, Stance, between }

// This much is always in view, in the middle of the picture. A window of another shape shows more
// of the lobby around it.
pub const top = -242.0
pub const height = 270.0
const width = 280.0
pub const view_box = "{-width / 2.0} {top} {width} {height}"

pub fn pixels_per_centimeter(scene: page.Rect) -> F64 {
  min(scene.width / width, scene.height / height)
}

pub fn from_window(scene: page.Rect, x: F64, y: F64) -> Point {
  scale = pixels_per_centimeter(scene)
  Point {
    x: (x - scene.x - scene.width / 2.0) / scale,
    y: (y - scene.y - scene.height / 2.0) / scale + top + height / 2.0,
  }
}

// A look at what's within `radius` of a point. `part` runs from 0 for not looking to 1 for having
// all of it in view.
pub data Glance { at: Point, radius: F64, part: F64 }

// Keeps the cart in view. A tilted one leans out of the middle and dips a wheel, so the camera
// makes room.
// `pulled_back` runs from 0 for a close look to 1 for a view of the ramp ahead. The camera pulls
// back further only if a glance needs it to.
pub fn following(cart: Stance, pulled_back: F64 = 0.0, glances: [Glance] = []) -> Text {
  lean = cart.degrees.to_radians().sin()
  scale = 1.0 - 0.3 * eased(pulled_back)
  origin = cart.at.plus(Point { x: 80.0 * lean, y: 60.0 * lean.abs() + 48.0 * eased(pulled_back) })
  across = Extent { from: origin.x - width / 2.0 / scale, to: origin.x + width / 2.0 / scale }
  down = Extent { from: origin.y + top / scale, to: origin.y + (top + height) / scale }
  showing(across.widened(glances, at => at.x), down.widened(glances, at => at.y))
}

fn eased(part: F64) -> F64 { part * part * (3.0 - 2.0 * part) }

// How much of the lobby is in view, either across the picture or down it.
data Extent { from: F64, to: F64 }

fn Extent.widened(self, glances: [Glance], along: fn(Point) -> F64) -> Extent {
  var wide = copy self
  for it in glances {
    wide.from = min(wide.from, between(@from, along(it.at) - it.radius, eased(it.part)))
    wide.to = max(wide.to, between(@to, along(it.at) + it.radius, eased(it.part)))
  }

  wide
}

fn showing(across: Extent, down: Extent) -> Text {
  scale = min(width / (across.to - across.from), height / (down.to - down.from))
  middle = Point { x: between(across.from, across.to, 0.5), y: between(down.from, down.to, 0.5) }
  shift = Point { x: 0.0, y: (top + height / 2.0) / scale }.minus(middle)
  "scale({scale.round_to(4)}) translate({shift.text()})"
}
