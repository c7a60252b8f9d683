// The big picture: the lobby, the cart and its load.
import ./cart
import ./case_art
import ./frame
import ./hand
import ./loading
import ./lobby
import ./pile { Placed }

pub view Scene() {
  <svg
    id="scene"
    viewBox={frame.view_box}
    on.touchmove={if hand.is_pressed { event.prevent_default() }}
    preserveAspectRatio="xMidYMid slice"
    role="img"
    aria-label="The cart in the lobby"
  >
    <lobby.Lobby ramps={loading.job.ramps}/>
    <cart.Cart rolled={0.0}/>
    <cart.Porter rolled={0.0} tilt={0.0} is_alarmed={false}/>
    for placed in hand.shown.cases key placed.piece() {
      <Aboard placed={placed}/>
    }
  </svg>
}

view Aboard(placed: Placed) {
  live middle = cart.middle_of(placed)
  live (width, height) = (F64(placed.case.width), F64(placed.case.height))

  <g
    class="aboard"
    data-piece={placed.piece().name}
    transform="translate({@middle.x} {@middle.y})"
    on.pointerdown={
      loading.select(placed.piece())
      hand.press(event, placed.case, middle: @middle)
    }
  >
    <case_art.Marked case={placed.case}/>
    if loading.chosen == placed.piece() {
      <rect
        class="selection"
        x={1.2 - @width / 2.0}
        y={1.2 - @height / 2.0}
        width={@width - 2.4}
        height={@height - 2.4}
        rx="1"
      />
    }
  </g>
}
