// Where a route's floor lies in the picture. Lengths are in centimeters, and y grows downward, as
// it does in SVG.

pub const pace_length = 8.0

pub data Point { x: F64, y: F64 }

pub fn Point.plus(self, other: Point) -> Point { Point { x: @x + other.x, y: @y + other.y } }
pub fn Point.minus(self, other: Point) -> Point { Point { x: @x - other.x, y: @y - other.y } }

pub fn Point.text(self) -> Text { "{@x.round_to(2)} {@y.round_to(2)}" }

pub fn Point.rotated(self, degrees: F64) -> Point {
  (sin, cos) = (degrees.to_radians().sin(), degrees.to_radians().cos())
  Point { x: @x * cos - @y * sin, y: @x * sin + @y * cos }
}

// Where something is, and how far it's turned clockwise.
pub data Stance { at: Point, degrees: F64 }

pub fn Stance.transform(self) -> Text { "translate({@at.text()}) rotate({@degrees.round_to(2)})" }

pub fn degrees_of(slope: Int) -> F64 { (F64(slope) / 100.0).atan().to_degrees() }

// There's a stance for the start of each pace, and one for the end of the last.
pub type Floor { pub readonly stances: List<Stance> }
  claim @stances.size > 0

pub fn Floor.new(slopes: [Int]) -> Floor {
  var stances = List<Stance>(), at = Point { x: 0.0, y: 0.0 }
  for pace, slope in slopes {
    stances.push(Stance { at, degrees: degrees_of(slope) })
    heading = (degrees_of(slope) + degrees_of(slopes.get(pace + 1) else 0)) / 2.0
    at = at.plus(Point { x: pace_length, y: 0.0 }.rotated(heading))
  }

  stances.push(Stance { at, degrees: 0.0 })
  Floor { stances }
}

// The floor this many paces along. It goes on level before the start and after the end.
pub fn Floor.stance(self, paces: F64) -> Stance {
  last = @stances.size - 1
  pace = paces.floor().to_int_clamped(0, last)
  (here, part) = (@stances[pace], paces - F64(pace))
  if part < 0.0 or pace == last {
    return Stance { at: Point { x: here.at.x + part * pace_length, y: here.at.y }, degrees: 0.0 }
  }

  next = @stances[pace + 1]
  Stance {
    at: Point { x: between(here.at.x, next.at.x, part), y: between(here.at.y, next.at.y, part) },
    degrees: between(here.degrees, next.degrees, part),
  }
}

// The floor under a point that's x across the picture.
pub fn Floor.stance_under(self, x: F64) -> Stance {
  pace = max(@stances.partition_point(stance => stance.at.x <= x) - 1, 0)
  here = @stances[pace]
  @stance(F64(pace) + (x - here.at.x) / (pace_length * here.degrees.to_radians().cos()))
}

pub fn Floor.end(self) -> Point { @stances[@stances.size - 1].at }

pub fn between(from: F64, to: F64, part: F64) -> F64 { from + (to - from) * part }
