// The whole route from the side, in red wherever it's too steep for the pile as it was loaded.
import ./balance { Limits }
import ./floor { Floor, Point }
import ./loading
import ./rolling
import ./route
import ./words

const width = 320.0
const height = 62.0

// The floor is squeezed into this part of the map, to leave room for the labels.
const top = 22.0
const bottom = 56.0
const inset = 6.0

pub view RouteMap(limits: Limits?) {
  live slopes = route.slopes(loading.job.ramps)
  live points = fitted(Floor(@slopes))
  live line = "M {@points.map(point => point.text()).join(" ")}"
  live cart = @points[rolling.current?.trip.pace else 0]
  live description =
    loading.job.ramps.map(ramp => "{ramp.name}, {words.slope(ramp.slope)}").join("; ")

  <svg
    class="route-map"
    viewBox="0 0 {width} {height}"
    role="img"
    aria-label="The route: {@description}"
  >
    <path class="ground" d="{@line} V {height} H {inset} Z"/>
    <path class="floor" d={@line}/>
    if limits is some(found) {
      <path class="too-steep" d={too_steep(@slopes, @points, found)}/>
    }
    for at, ramp in loading.job.ramps key at {
      (start, slope) = (route.start_of(loading.job.ramps, at), ramp.slope)
      middle = @points[start + slope.abs() + route.paces_on_ramp / 2]
      <text x={middle.x + (if slope < 0 { -8.0 } else { 8.0 })} y={middle.y - 10.0}>
        "{if slope < 0 { "↑" } else { "↓" }} {slope.abs()}%"
      </text>
    }
    <circle class="you" cx={@cart.x} cy={@cart.y} r="4"/>
  </svg>
}

fn fitted(ground: Floor) -> List<Point> {
  highest = ground.stances.map(stance => stance.at.y).min() else 0.0
  lowest = ground.stances.map(stance => stance.at.y).max() else 0.0
  ground.stances.map(stance => Point {
    x: floor.between(inset, width - inset, stance.at.x / ground.end().x),
    y: floor.between(top, bottom, (stance.at.y - highest) / max(lowest - highest, 1.0)),
  })
}

fn too_steep(slopes: [Int], points: [Point], limits: Limits) -> Text {
  var path = ""
  for pace, slope in slopes {
    if slope < -limits.uphill or slope > limits.downhill {
      path.add("M {points[pace].text()} L {points[pace + 1].text()} ")
    }
  }

  path
}
