// The cart and its porter. The origin is on the floor, under the middle of the deck.
import ./balance { Footing }
import ./floor { Point }
import ./luggage { Case }
import ./moves { Spot }
import ./pile { Placed, deck_length, headroom }

const deck_height = 24.0
const wheel_radius = 8.0
const half_deck = F64(deck_length) / 2.0
pub const porter_distance = 122.0
const half_wheelbase = half_deck - 13.0

// Where a point of the pile is, on the picture of the cart.
pub fn point(x: F64, y: F64) -> Point { Point { x: x - half_deck, y: -deck_height - y } }

pub fn middle_of(placed: Placed) -> Point {
  point(F64(placed.x) + F64(placed.case.width) / 2.0, F64(placed.y) + F64(placed.case.height) / 2.0)
}

// The corner that a group tips over.
pub fn corner_of(footing: Footing) -> Point {
  point(F64(balance.corner(footing.base, footing.side)), F64(footing.base.y))
}

pub fn weight_of(footing: Footing) -> Point {
  kg = F64(footing.kg)
  inset = F64(balance.lean_to(footing.side, footing.reach)) / kg
  corner_of(footing).minus(Point { x: inset, y: F64(footing.lift) / kg })
}

// How far clockwise a group has turned, once it has tipped this many degrees.
pub fn turn_of(footing: Footing, degrees: F64) -> F64 {
  if footing.side == :front { degrees } else { -degrees }
}

// Where that takes a point of the group.
pub fn tipped(at: Point, footing: Footing, degrees: F64) -> Point {
  corner = corner_of(footing)
  at.minus(corner).rotated(turn_of(footing, degrees)).plus(corner)
}

// The reverse of `middle_of`.
pub fn spot_of(case: Case, middle: Point) -> Spot {
  x = middle.x + half_deck - F64(case.width) / 2.0
  y = -deck_height - middle.y - F64(case.height) / 2.0
  Spot { x: x.round().to_int_clamped(-1000, 1000), y: y.round().to_int_clamped(-1000, 1000) }
}

// `rolled` is how far it has come, in centimeters. The top of the arch marks the headroom.
pub view Cart(rolled: F64) {
  live arch = deck_height + F64(headroom) - half_deck + 5.0

  <g class="cart">
    <path class="tube" d="M -46 -24 V {-@arch} a 46 46 0 0 1 92 0 V -24 M -46 -104 H -90"/>
    <path class="tube thin" d="M -46 {-@arch} H 46 M -46 -80 Q -56 -104 -76 -104"/>
    <circle class="brass" cy={-@arch - 51.0} r="4"/>
    <rect class="brass" x={-half_deck} y="-22" width={deck_length} height="6" rx="2"/>
    <rect class="deck" x={-half_deck} y={-deck_height} width={deck_length} height="3.5"/>
    for side in -1..=1 by 2 {
      <g transform="translate({F64(side) * half_wheelbase} {-wheel_radius})">
        <g transform="rotate({(rolled / wheel_radius).to_degrees().round()})">
          <circle class="tire" r={wheel_radius - 1.2}/>
          <path class="spokes" d="M -6 0 H 6 M 0 -6 V 6"/>
        </g>
        <path class="brass" d="M -4 -9 H 4 L 2 2 H -2 Z"/>
      </g>
    }
  </g>
}

// He turns about his hands, to keep a little more upright than the cart. Where the floor curves,
// it's `dip` lower under him than under the cart, and his legs make up the difference.
pub view Porter(rolled: F64, tilt: F64, is_alarmed: Bool, dip: F64 = 0.0) {
  live stride = 18.0 * (rolled / 22.0).sin()

  <g
    class="porter"
    transform="rotate({(-0.12 * tilt).round_to(1)} -88 -104) translate({-porter_distance} 0)"
  >
    <Leg degrees={@stride + 5.0} dip={dip}/>
    <Leg degrees={-@stride - 5.0} dip={dip}/>
    <path class="jacket" d="M -13 -72 Q -15 -104 -8 -126 Q 2 -132 13 -125 Q 18 -100 12 -72 Z"/>
    <path class="brass" d="M -13 -77 h 25.5 v 4 h -25.5 Z M -3 -133 h 12 v 5 h -12 Z"/>
    for button in 0..4 {
      <circle class="brass" cx="11" cy={-118 + 10 * button} r="1.4"/>
    }
    <path class="sleeve" d="M 0 -119 L 11 -101 L 28 -103"/>
    <circle class="glove" cx="33" cy="-104" r="4.6"/>
    <circle class="skin" cx="4" cy="-144" r="12.5"/>
    <circle class="skin" cx="16.5" cy="-143" r="2.6"/>
    <path class="ink" d="M -8 -140 Q -11 -154 0 -156 L 6 -153 Q -2 -150 -2 -141 Z"/>
    <circle class="ink" cx="10.5" cy="-147" r={if is_alarmed { 2.0 } else { 1.3 }}/>
    if is_alarmed {
      <ellipse class="ink" cx="10.5" cy="-137" rx="2" ry="2.8"/>
    } else {
      <path class="smile" d="M 7 -138 q 3.5 2.5 6.5 0"/>
    }
    <g class="hat" class.popped={is_alarmed}>
      <path class="jacket" d="M -8 -152 L -9 -164 L 10 -167 L 13 -155 Z"/>
      <path class="brass" d="M -8 -152 L -8.3 -155 L 12.3 -158 L 13 -155 Z"/>
    </g>
  </g>
}

view Leg(degrees: F64, dip: F64) {
  <g transform="translate(0 -74) rotate({degrees.round_to(1)}) scale(1 {(1.0 + dip / 74.0).round_to(3)}) translate(0 74)">
    <path class="trousers" d="M -8 -76 H 8 L 5 -5 H -5 Z"/>
    <path class="piping" d="M 0 -72 V -6"/>
    <path class="ink" d="M -6 -6 H 5 Q 15 -5 15 0 H -6 Z"/>
  </g>
}
