// The big picture: the lobby, the cart and its load.
import ./cart
import ./case_art
import ./loading
import ./lobby
import ./pile { Placed }

// The picture is far wider than any window, and is cropped at the sides to fit.
const view_top = -242.0
const view_height = 270.0

pub view Scene() {
  <svg
    id="scene"
    viewBox="-900 {view_top} 1800 {view_height}"
    preserveAspectRatio="xMidYMid slice"
    role="img"
    aria-label="The cart in the lobby"
  >
    <lobby.Lobby ramps={loading.job.ramps}/>
    <cart.Cart rolled={0.0}/>
    <cart.Porter rolled={0.0} tilt={0.0} is_alarmed={false}/>
    for placed in loading.stacked.cases key placed.piece() {
      <Aboard placed={placed}/>
    }
  </svg>
}

view Aboard(placed: Placed) {
  live middle = cart.middle_of(placed)
  live (width, height) = (F64(placed.case.width), F64(placed.case.height))

  <g
    class="aboard"
    data-piece={placed.piece().name}
    transform="translate({@middle.x} {@middle.y})"
    on.pointerdown={loading.select(placed.piece())}
  >
    <case_art.Marked case={placed.case}/>
    if loading.selected == placed {
      <rect
        class="selection"
        x={1.2 - @width / 2.0}
        y={1.2 - @height / 2.0}
        width={@width - 2.4}
        height={@height - 2.4}
        rx="1"
      />
    }
  </g>
}
