// The hotel behind the cart. Its floor is drawn from the same slopes that the pile is tested on.
import ./floor { Floor, Point }
import ./route { Ramp }

// The scenery runs this far past each end of the route, to fill a wide window.
const margin = 1710.0
const bay_width = 270.0

pub view Lobby(ramps: [Ramp]) {
  live slopes = route.slopes(ramps)
  live ground = Floor(@slopes)
  live end = @ground.end()
  live line = floor_line(@ground)
  live bays = ((@end.x + 2.0 * margin) / bay_width).to_int_clamped(0, 100)

  <Wallpaper length={@end.x}/>
  for bay in 0..@bays {
    x = bay_x(bay)
    if (x - @end.x).abs() > 130.0 { <Column at={@ground.stance_under(x).at}/> }
  }
  <Wainscot line={@line}/>
  <Elevator at={@end}/>
  <Carpet line={@line}/>
  for at, ramp in ramps key at {
    <Sign ramp={ramp} at={@ground.stance(F64(route.start_of(ramps, at) + 2)).at}/>
  }
  for at, x in [-215.0, @end.x + 135.0] key at { <Palm at={@ground.stance_under(x).at}/> }
}

// One straight ramp through the origin, on which to try a slope.
pub view TrialRamp(slope: Int) {
  live drop = F64(slope) / 100.0
  live line = "M {-margin} {-margin * @drop} L {margin} {margin * @drop}"

  <Wallpaper length={0.0}/>
  for bay in 0..14 {
    x = bay_x(bay)
    <Column at={Point { x, y: x * @drop }}/>
  }
  <Wainscot line={@line}/>
  <Carpet line={@line}/>
}

fn bay_x(bay: Int) -> F64 { F64(bay) * bay_width - margin - 20.0 }

view Wallpaper(length: F64) {
  <defs>
    <pattern id="fans" width="36" height="36" patternUnits="userSpaceOnUse">
      <path
        class="fans"
        d="M 0 18 a 18 18 0 0 1 36 0 M -18 36 a 18 18 0 0 1 36 0 a 18 18 0 0 1 36 0"
      />
    </pattern>
    <radialGradient id="glow">
      <stop offset="0" stop-color="#ffe2a0" stop-opacity="0.5"/>
      <stop offset="1" stop-color="#ffe2a0" stop-opacity="0"/>
    </radialGradient>
  </defs>
  <rect fill="url(#fans)" x={-margin} y="-1200" width={length + 2.0 * margin} height="2400"/>
}

view Wainscot(line: Str) {
  <Band class="wainscot" line={line} rise={72.0}/>
  <path class="rail" d={line} transform="translate(0 -72)"/>
  <path class="panels" d={line} transform="translate(0 -43)"/>
}

view Carpet(line: Str) {
  <Band class="carpet" line={line} rise={14.0}/>
  <path class="braid" d={line} transform="translate(0 -11)"/>
  <path class="braid" d={line} transform="translate(0 17)"/>
  <Band class="marble" line={line} rise={-20.0}/>
  <path class="rail" d={line} transform="translate(0 20)"/>
}

fn floor_line(ground: Floor) -> Text {
  points = ground.stances.map(stance => stance.at.text())
  "M {-margin} 0 L {points.join(" ")} h {margin}"
}

// Fills everything below a line that runs `rise` above the floor.
view Band(line: Str, rise: F64, ...path) {
  <path d="{line} V 1200 H {-margin} Z" transform="translate(0 {-rise})" .../>
}

view Column(at: Point) {
  <g transform="translate({at.x} {at.y})">
    <rect class="column" x="-15" y="-700" width="30" height="700"/>
    <path class="flutes" d="M -9 0 V -700 M 0 0 V -700 M 9 0 V -700"/>
    <circle cy="-200" r="62" fill="url(#glow)"/>
    <path class="lamp" d="M 0 -186 L -15 -204 Q 0 -220 15 -204 Z"/>
    <path class="rail" d="M 0 -186 L -6 -211 M 0 -186 L 6 -211 M 0 -186 v 10 M -5 -185 h 10"/>
  </g>
}

view Sign(ramp: Ramp, at: Point) {
  <g class="sign" transform="translate({at.x} {at.y - 12.0})">
    <path class="post" d="M 0 0 V -70 M -9 0 h 18"/>
    <rect x="-31" y="-106" width="62" height="42" rx="3"/>
    <text class="name" y="-96">{ramp.name}</text>
    <path
      class="wedge"
      d="M -26 -71 h 20 v -15 Z"
      transform={if ramp.slope > 0 { "translate(-32 0) scale(-1 1)" } else { "" }}
    />
    <text class="slope" x="12" y="-73">"{ramp.slope.abs()}%"</text>
  </g>
}

view Elevator(at: Point) {
  <g transform="translate({at.x} {at.y - 14.0})">
    <path class="doorway" d="M -88 0 V -218 H -40 a 40 26 0 0 1 80 0 H 88 V 0 Z"/>
    <rect class="car" x="-78" y="-208" width="156" height="208"/>
    <circle cy="-170" r="110" fill="url(#glow)"/>
    <path
      class="gate"
      d="M -74 0 V -208 M -68 0 V -208 M -62 0 V -208 M 74 0 V -208 M 68 0 V -208 M 62 0 V -208"
    />
    <path class="gate" d="M -22 -216 a 22 19 0 0 1 44 0 Z M 0 -216 l -11 -12"/>
  </g>
}

view Palm(at: Point) {
  <g transform="translate({at.x} {at.y - 8.0})">
    for at_leaf, angle in [-62, 58, -38, 34, -14, 10] key at_leaf {
      <path
        class="leaf"
        transform="translate(0 -30) rotate({angle})"
        d="M 0 0 Q -15 -50 0 {angle.abs() / 2 - 104} Q 15 -50 0 0 V -70"
      />
    }
    <path class="pot" d="M -11 0 L -18 -32 H 18 L 11 0 Z"/>
    <path class="rail" d="M -19 -32 H 19 M -15 -22 H 15"/>
  </g>
}
