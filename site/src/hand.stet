// Tapping or dragging a case. The pile isn't changed until the drop, so an interrupted drag has
// nothing to undo.
import browser
import page
import extra/sortable/dragging
import widgets/toasts
import ./attempt { Attempt }
import ./cart
import ./case_art
import ./floor { Point }
import ./frame
import ./loading
import ./luggage { Case, Piece }
import ./moves
import ./pile { Pile, Placed }
import ./selection
import ./steps
import ./tools
import ./words

// A case that's dropped further than this from the middle of the cart goes back to the shelf.
const reach = 105.0

// A press that never gets more than this many pixels from where it began is a tap.
const tap_radius = 10.0

// The stages of a press, in order. Those that have an Origin are still a tap.
type Press =
  // There's been no press, or the latest was left to the browser.
  | idle
  // The pointer is down on a tile. Releasing it picks the case, and straying starts a drag.
  | on_tile(case: Case, origin: Origin)
  // The pointer is down on a case in the picture, and its first move lifts the case.
  | on_cart(case: Case, grip: Point, origin: Origin)
  // A case in the picture is in hand. It can be shifted a little, but can't come off the cart.
  | shifting(held: Held, origin: Origin)
  // The pointer has strayed, and the case is in hand until it's dropped or the drag is canceled.
  | dragging(held: Held)
  // The press has been dealt with, so any click that the browser sends for it is ignored.
  | over

// Which pointer is pressing, and where in the window it began.
data Origin { pointer_id: Int, x: F64, y: F64 }

// `grip` is how far the pointer is from the case's middle. `group` is the case with all that it
// carried when it was lifted, and is empty for one from the shelf.
data Held { case: Case, grip: Point, group: List<Piece> }

const by_the_middle = Point { x: 0.0, y: 0.0 }

fn Origin.of(down: PointerEvent) -> Origin {
  Origin { pointer_id: down.id, x: down.client_x, y: down.client_y }
}

// The browser's positions aren't exact, and a slip of just the radius is still a tap.
fn Origin.is_near(self, x: F64, y: F64) -> Bool { (x - @x).hypot(y - @y).round_to(1) <= tap_radius }

var press = Press.idle
var scene = page.Rect { x: 0.0, y: 0.0, width: 1.0, height: 1.0 }

// This follows the pointer, and says nothing until it has moved.
live drag = dragging.drag<Piece>(
  on.lift: follow(),
  on.follow: follow(),
  on.drop: drop(),
  on.cancel: end_press(),
)

live held: Held? = match @press {
  :shifting(it, _) | :dragging(it) => it
  else => none
}

live is_tap = @press is :on_tile(_, _) | :on_cart(_, _, _) | :shifting(_, _)
live pointer = frame.from_window(@scene, @drag.pointer.x, @drag.pointer.y)
live is_over_cart = @pointer.x.abs() < reach and frame.top < @pointer.y < frame.top + frame.height
live wanted = @held.map(it => cart.spot_of(it.case, @pointer.minus(it.grip)))

// The pile that a drop would leave. It's none if there's no room for the case.
live landing: Pile? = match @held {
  some(it) if @is_over_cart => moves.drop(loading.stacked, it.case, @wanted)
  // A tilted pile can lean out of reach, so a tap on a case isn't always over the cart.
  some(_) if @is_tap => loading.stacked
  some(it) => moves.drop(loading.stacked, it.case, none)
  none => none
}

// The picture, the forecast and the count all show this, so they follow the drag.
pub live if_dropped: Attempt =
  loading.so_far.with_pile(@landing else loading.stacked) else loading.so_far

pub live shown: Pile = @if_dropped.pile
pub live is_holding = @held is not none
pub live is_pointer_down = @drag.is_pressed

// All through a drag, the label and the tools are for the case in hand, and the cart is level.
tested claim if @held is some(it) {
  selection.anywhere == it.case.piece and loading.trial_slope == 0
}

// For as long as a press is a tap, releasing it would take nothing off the cart.
tested claim if @is_tap { loading.stacked.cases.all(it => @shown.has(it.piece())) }

pub fn press_tile(down: PointerEvent, case: Case) {
  if @is_pointer_down { return }
  begin(down, case.piece, :on_tile(case, Origin.of(down)))
}

pub fn press_on_cart(down: PointerEvent, placed: Placed) {
  if @is_pointer_down { return }
  selection.select(placed.piece())

  // A tilted cart is leveled as the case is lifted, so there's no grip to keep.
  var grip = by_the_middle
  if loading.trial_slope == 0 {
    measure()
    grip = frame.from_window(@scene, down.client_x, down.client_y).minus(cart.middle_of(placed))
  }

  begin(down, placed.piece(), :on_cart(placed.case, grip, Origin.of(down)))
}

fn begin(down: PointerEvent, piece: Piece, take first_stage: Press) {
  @press = if @drag.begin(piece, down.handle, on_handle: true) { first_stage } else { :idle }
}

fn follow() {
  measure()
  match copy @press {
    :on_tile(case, origin) if has_strayed(origin) => @press = :dragging(lift(case, by_the_middle))
    :on_cart(case, grip, origin) if has_strayed(origin) => @press = :dragging(lift(case, grip))
    :on_cart(case, grip, origin) => @press = :shifting(lift(case, grip), origin)
    :shifting(it, origin) if has_strayed(origin) => @press = :dragging(it)
    else => {}
  }
}

fn has_strayed(origin: Origin) -> Bool { not origin.is_near(@drag.pointer.x, @drag.pointer.y) }

fn measure() { @scene = page.rect("#scene") else return }

fn lift(case: Case, grip: Point) -> Held {
  loading.try_slope(0)
  selection.select(case.piece)

  // A key may have turned the case between the press and the first move.
  Held { case: loading.stacked.find(case.piece)?.case else case, grip, group: group_of(case.piece) }
}

fn group_of(base: Piece) -> List<Piece> { loading.stacked.group_of(base).map(it => it.piece()) }

pub fn turn() { hold_as(tools.turn_to_fit((@held else return).case)) }

pub fn flip() { hold_as((@held else return).case.flipped()) }

fn hold_as(case: Case) {
  if edit @press is :shifting(it, _) | :dragging(it) {
    it.case = case
    it.grip = by_the_middle
  }
}

// A press that has lifted a case ends here.
fn drop() {
  it = @held else return
  if @landing is some(next) {
    steps.restack(next)
  } else {
    toasts.show(words.no_room(it.case.piece))
  }

  end_press()
}

// One that hasn't ends here. A tap on a tile doesn't wait for the browser's click, which may not
// come after a slip or a long press.
pub fn release(up: PointerEvent) {
  match copy @press {
    :on_tile(case, origin) if origin.pointer_id == up.id => {
      end_press()
      if origin.is_near(up.client_x, up.client_y) { tools.pick(case.piece) }
    }
    :on_cart(_, _, origin) if origin.pointer_id == up.id => end_press()
    else => {}
  }
}

// A finger's click is stopped before it's sent. It would go to whatever is under the finger after
// the tap, and a longer caption can have pushed a tool there. The click would also have taken the
// keys away from the control that had the focus, so that's done here.
pub fn forgo_click(touch_end: BasicEvent) {
  touch_end.prevent_default()
  document.active_element?.blur()
}

// A mouse's click does come, and is ignored if it's for a press that the hand took. A key's click
// has a count of 0, and picks the case unless one is in hand.
pub fn click_tile(click: PointerEvent, piece: Piece) {
  if @is_holding or (@press is not :idle and click.click_count > 0) { return }
  tools.pick(piece)
}

// The browser has taken a touch away. `drag` only says so if the finger had moved.
pub fn interrupt(touch: PointerEvent) {
  if @press is :on_tile(_, origin) | :on_cart(_, _, origin) and origin.pointer_id == touch.id {
    end_press()
  }
}

// Ends any press, and leaves the pile as it was.
pub fn cancel() {
  @drag.stop()
  end_press()
}

fn end_press() {
  if @press is not :idle { @press = :over }
}

// Another tab can settle the case that's pressed or in hand, or change what a drop would take off.
live is_overtaken = match @press {
  :on_tile(case, _) | :on_cart(case, _, _) => not loading.so_far.is_to_go(case.piece)
  :shifting(it, _) | :dragging(it) =>
    not loading.so_far.is_to_go(it.case.piece) or group_of(it.case.piece) != it.group
  :idle | :over => false
}

task give_way {
  run while @is_overtaken

  cancel()
}

// The case follows the pointer for as long as it has no place on the cart.
pub view InHand() {
  if @held is some(it) and not @shown.has(it.case.piece) {
    scale = frame.pixels_per_centimeter(@scene)
    <svg class="in-hand" aria-hidden="true">
      <g transform="translate({@drag.pointer.x} {@drag.pointer.y}) scale({scale}) translate({-it.grip.x} {-it.grip.y})">
        <case_art.Marked case={it.case}/>
      </g>
    </svg>
  }
}
