// The cases on the cart, and the diagram of the group that's being watched.
import ./balance { Footing }
import ./cart
import ./case_art
import ./floor { Point }
import ./hand
import ./loading
import ./pile { Pile, Placed }
import ./selection

// `tipped` is how many degrees the watched group has gone over its corner.
pub view Load(pile: Pile, slope: Int, watched: Footing?, tipped: F64) {
  live tilt = watched.map(it => tilt_of(it, tipped)) else ""

  // A group that's going over is drawn last, so that it passes in front of its neighbors.
  live back_to_front = pile.cases.sorted_by(it => tipped > 0.0 and is_member(it, watched))

  for placed in @back_to_front key placed.piece() {
    is_watched = is_member(placed, watched)
    <g class.tipping={is_watched and tipped > 0.0} transform={if is_watched { @tilt } else { "" }}>
      <Aboard placed={placed}/>
    </g>
  }
  if watched is some(footing) {
    <g class="diagram" transform={@tilt}>
      <Diagram footing={footing} group={pile.group_of(footing.base.piece())}/>
    </g>
    <PlumbLine footing={footing} slope={slope} tipped={tipped}/>
  }
}

fn is_member(placed: Placed, group: Footing?) -> Bool {
  group is some(footing) and placed.is_in_group_of(footing.base.piece())
}

fn tilt_of(footing: Footing, tipped: F64) -> Text {
  "rotate({cart.turn_of(footing, tipped).round_to(1)} {cart.corner_of(footing).text()})"
}

view Aboard(placed: Placed) {
  live middle = cart.middle_of(placed)

  <g
    class="aboard"
    data-piece={placed.piece().name}
    transform="translate({@middle.x} {@middle.y})"
    on.pointerdown={hand.press_on_cart(event, placed)}
  >
    <case_art.Marked case={placed.case}/>
    if selection.anywhere == placed.piece() { <Brackets placed={placed}/> }
  </g>
}

view Brackets(placed: Placed) {
  live (x, y) = (F64(placed.case.width) / 2.0 - 2.2, F64(placed.case.height) / 2.0 - 2.2)
  live corners = "M {-@x} {5.0 - @y} v -5 h 5 M {@x - 5.0} {-@y} h 5 v 5 M {@x} {@y - 5.0} v 5 h -5 M {5.0 - @x} {@y} h -5 v -5"

  <path class="brackets-edge" d={@corners}/>
  <path class="brackets" d={@corners}/>
}

// A wedge runs from the group's center of weight to the ends of its foot. The group stands for as
// long as the plumb line stays inside that wedge.
view Diagram(footing: Footing, group: [Placed]) {
  live weight = cart.weight_of(footing)
  live corner = cart.corner_of(footing)
  live from = cart.point(F64(footing.base.foot.from), F64(footing.base.y))
  live to = cart.point(F64(footing.base.foot.to), F64(footing.base.y))

  for placed in group key placed.piece() {
    top_left = cart.point(F64(placed.x), F64(placed.top()))
    <rect
      class="outline"
      data-member={placed.piece().name}
      x={top_left.x}
      y={top_left.y}
      width={placed.case.width}
      height={placed.case.height}
      rx="2"
    />
  }
  <path class="wedge" d="M {@weight.text()} L {@from.text()} L {@to.text()} Z"/>
  <circle class="corner" cx={@corner.x} cy={@corner.y} r="2.6"/>
}

// It hangs straight down from the group's weight, which is a slant to the cart.
view PlumbLine(footing: Footing, slope: Int, tipped: F64) {
  live weight = cart.tipped(cart.weight_of(footing), footing, tipped)
  live foot = cart.corner_of(footing).y
  live bob = Point { x: @weight.x + (@foot - @weight.y) * F64(slope) / 100.0, y: @foot }

  <g class="plumb-line" class.past={tipped > 0.0}>
    <path class="plumb-edge" d="M {@weight.text()} L {@bob.text()}"/>
    <path class="plumb" d="M {@weight.text()} L {@bob.text()}"/>
    <circle class="bob" cx={@bob.x} cy={@bob.y} r="1.8"/>
    <case_art.WeightMark x={@weight.x} y={@weight.y} radius={5.0}/>
  </g>
}
