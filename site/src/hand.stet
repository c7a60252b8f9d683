// Tapping or dragging a case. The pile isn't changed until the drop, so an interrupted drag has
// nothing to undo.
import page
import extra/sortable/dragging
import widgets/toasts
import ./attempt { Attempt }
import ./cart
import ./case_art
import ./floor { Point }
import ./frame
import ./loading
import ./luggage { Case, Piece }
import ./moves
import ./pile { Pile }
import ./selection
import ./steps
import ./tools
import ./words

// A case that's let go further than this from the middle of the cart goes back to the shelf.
const reach = 105.0

// A press that never gets more than this many pixels from where it began is a tap.
const tap_radius = 10.0

// `grip` is how far the pointer is from the case's middle.
data Held { case: Case, grip: Point }

// A press that's still a tap. `x` and `y` are where it began in the window.
data Tap { on: Held, pointer_id: Int, x: F64, y: F64, is_on_tile: Bool }

// The browser's positions aren't exact, and a slip of just the radius is still a tap.
fn Tap.is_near(self, x: F64, y: F64) -> Bool { (x - @x).hypot(y - @y).round_to(1) <= tap_radius }

var held: Held? = none
var picked_up: List<Piece> = []
var tap: Tap? = none
var has_taken_press = false
var scene = page.Rect { x: 0.0, y: 0.0, width: 1.0, height: 1.0 }

live drag = dragging.drag<Piece>(
  on.lift: follow(),
  on.follow: follow(),
  on.drop: drop(),
  on.cancel: empty_hand(),
)

live pressed: Held? = if @held is none { @tap?.on } else { @held }
live pointer = frame.from_window(@scene, @drag.pointer.x, @drag.pointer.y)
live is_over_cart = @pointer.x.abs() < reach and frame.top < @pointer.y < frame.top + frame.height
live wanted = @held.map(it => cart.spot_of(it.case, @pointer.minus(it.grip)))

// The pile that letting go would leave. It's none if there's no room for the case.
live landing: Pile? = match @held {
  some(it) if @is_over_cart => moves.drop(loading.stacked, it.case, @wanted)
  // A tilted pile can lean out of reach, so a tap on a case isn't always over the cart.
  some(_) if @tap is not none => loading.stacked
  some(it) => moves.drop(loading.stacked, it.case, none)
  none => none
}

// The picture, the forecast and the count all show this, so they follow the drag.
pub live if_dropped: Attempt =
  loading.so_far.with_pile(@landing else loading.stacked) else loading.so_far

pub live shown: Pile = @if_dropped.pile
pub live is_holding = @held is not none
pub live is_pressed = @drag.is_pressed

// All through a drag, the label and the tools are for the case in hand, and the cart is level.
tested claim if @held is some(it) {
  selection.anywhere == it.case.piece and loading.trial_slope == 0
}

// For as long as a press is a tap, letting go would take nothing off the cart.
tested claim if @tap is not none { loading.stacked.cases.all(it => @shown.has(it.piece())) }

// `middle` is where the case is in the picture, if it's being taken from there.
pub fn press(event: PointerEvent, case: Case, middle: Point? = none, is_on_tile: Bool = false) {
  if @drag.is_pressed { return }
  (x, y) = (event.client_x, event.client_y)
  var grip = Point { x: 0.0, y: 0.0 }
  if middle is some(center) {
    measure()
    grip = frame.from_window(@scene, x, y).minus(center)
  }

  @has_taken_press = @drag.begin(case.piece, event.handle, on_handle: true)
  if @has_taken_press {
    @tap = Tap { on: Held { case, grip }, pointer_id: event.id, x, y, is_on_tile }
  }
}

// A tap ends here and not with the browser's click, which may not come after a slip or a long
// press.
pub fn release(event: PointerEvent) {
  it = copy (@tap else return)
  if it.pointer_id != event.id or @is_holding { return }
  @tap = none
  if it.is_on_tile and it.is_near(event.client_x, event.client_y) { tools.pick(it.on.case.piece) }
}

// The browser may also send a click when a tap or a drag ends, and a key can click a tile in the
// middle of a drag.
pub fn is_part_of_press(click: PointerEvent) -> Bool {
  @is_holding or (@has_taken_press and click.click_count > 0)
}

// A case in the picture is lifted as soon as it's moved, so that it can be shifted a little.
fn follow() {
  measure()
  it = copy (@tap else return)
  has_strayed = not it.is_near(@drag.pointer.x, @drag.pointer.y)
  if has_strayed { @tap = none }
  if not @is_holding and (has_strayed or not it.is_on_tile) { lift(it.on) }
}

fn measure() { @scene = page.rect("#scene") else return }

fn lift(it: Held) {
  loading.try_slope(0)

  // A key may have turned the case between the press and the first move.
  @held = Held { ..it, case: loading.stacked.find(it.case.piece)?.case else it.case }
  @picked_up = group_of(it.case.piece)

  selection.select(it.case.piece)
}

fn group_of(base: Piece) -> List<Piece> { loading.stacked.group_of(base).map(it => it.piece()) }

fn drop() {
  it = @held else return
  if @landing is some(next) {
    steps.restack(next)
  } else {
    toasts.show(words.no_room(it.case.piece))
  }

  empty_hand()
}

pub fn cancel() {
  @drag.stop()
  empty_hand()
}

fn empty_hand() {
  @held = none
  @tap = none
}

// Another tab can settle the case that's pressed or in hand, or change what a drop would take off.
task give_way {
  run while @pressed is some(it)
    and (not loading.so_far.is_to_go(it.case.piece)
      or (@is_holding and group_of(it.case.piece) != @picked_up))

  cancel()
}

pub fn turn() { hold_as(tools.turn_to_fit((@held else return).case)) }

pub fn flip() { hold_as((@held else return).case.flipped()) }

fn hold_as(case: Case) { @held = Held { case, grip: Point { x: 0.0, y: 0.0 } } }

// The case follows the pointer for as long as it has no place on the cart.
pub view InHand() {
  if @held is some(it) and not @shown.has(it.case.piece) {
    scale = frame.pixels_per_centimeter(@scene)
    <svg class="in-hand" aria-hidden="true">
      <g transform="translate({@drag.pointer.x} {@drag.pointer.y}) scale({scale}) translate({-it.grip.x} {-it.grip.y})">
        <case_art.Marked case={it.case}/>
      </g>
    </svg>
  }
}
