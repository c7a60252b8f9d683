// Dragging a case. The pile isn't changed until the drop, so an interrupted drag has nothing to
// undo.
import page
import extra/sortable/dragging
import ./attempt { Attempt }
import ./cart
import ./case_art
import ./floor { Point }
import ./frame
import ./loading
import ./luggage { Case }
import ./moves
import ./pile { Pile }

// A case that's let go further than this from the middle of the cart goes back to the shelf.
const reach = 105.0

// `grip` is how far the pointer is from the case's middle.
data Held { case: Case, grip: Point }

var held: Held? = none
var has_dragged = false
var scene = page.Rect { x: 0.0, y: 0.0, width: 1.0, height: 1.0 }

live drag = dragging.drag<Held>(
  on.lift: lift(value),
  on.follow: measure(),
  on.drop: drop(),
  on.cancel: @held = none,
)

live pointer = frame.from_window(@scene, @drag.pointer.x, @drag.pointer.y)
live is_over_cart = @pointer.x.abs() < reach and frame.top < @pointer.y < frame.top + frame.height
live wanted = @held.map(it => cart.spot_of(it.case, @pointer.minus(it.grip)))

// The pile as it is after any turns that a case from it has had on the way.
live among: Pile? = match @held {
  some(it) if loading.stacked.find(it.case.piece) is some(placed) and placed.case != it.case =>
    moves.repose(loading.stacked, it.case)
  else => loading.stacked
}

// The pile that letting go would leave. It's none if there's no room for the case.
live landing: Pile? = match (@held, @among, @wanted) {
  (some(it), some(pile), some(spot)) if @is_over_cart => moves.carry(pile, it.case, spot)
  (some(it), some(pile), _) => moves.without(pile, it.case.piece)
  else => none
}

// The picture, the forecast and the count all show this, so they follow the drag.
pub live if_dropped: Attempt =
  loading.so_far.with_pile(@landing else loading.stacked) else loading.so_far

pub live shown: Pile = @if_dropped.pile
pub live is_holding = @held is not none
pub live is_pressed = @drag.is_pressed

// All through a drag, the label and the tools are for the case in hand, and the cart is level.
tested claim if @held is some(it) { loading.chosen == it.case.piece and loading.trial_slope == 0 }

// `middle` is where the case is in the picture, if it's being taken from there.
pub fn press(event: PointerEvent, case: Case, middle: Point? = none) {
  if @drag.is_pressed { return }
  @has_dragged = false
  var grip = Point { x: 0.0, y: 0.0 }
  if middle is some(center) {
    measure()
    grip = frame.from_window(@scene, event.client_x, event.client_y).minus(center)
  }

  @drag.begin(Held { case, grip }, event.handle, on_handle: true)
}

// The browser also sends a click when a drag ends on the button that it began on, and a key can
// click that button on the way.
pub fn is_part_of_drag(click: PointerEvent) -> Bool {
  @is_holding or (@has_dragged and click.click_count > 0)
}

fn measure() { @scene = page.rect("#scene") else return }

fn lift(it: Held) {
  measure()
  loading.try_slope(0)
  @has_dragged = true

  // A key may have turned the case between the press and the first move.
  @held = Held { ..it, case: loading.stacked.find(it.case.piece)?.case else it.case }

  loading.select(it.case.piece)
}

fn drop() {
  it = @held else return
  if @landing is some(next) {
    loading.restack(next)
  } else {
    loading.refuse_for_room(it.case.piece)
  }

  @held = none
}

pub fn let_go() {
  @drag.stop()
  @held = none
}

// Another tab can settle the case that's in hand.
task give_way {
  run while @held is some(it) and not loading.so_far.is_to_go(it.case.piece)

  let_go()
}

pub fn turn() { hold_as(loading.turn_to_fit((@held else return).case)) }

pub fn flip() { hold_as((@held else return).case.flipped()) }

fn hold_as(case: Case) { @held = Held { case, grip: Point { x: 0.0, y: 0.0 } } }

// The case follows the pointer for as long as it has no place on the cart.
pub view InHand() {
  if @held is some(it) and not @shown.has(it.case.piece) {
    scale = frame.pixels_per_centimeter(@scene)
    <svg class="in-hand" aria-hidden="true">
      <g transform="translate({@drag.pointer.x} {@drag.pointer.y}) scale({scale}) translate({-it.grip.x} {-it.grip.y})">
        <case_art.Marked case={it.case}/>
      </g>
    </svg>
  }
}
