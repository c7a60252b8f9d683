// The big picture: the lobby, the cart and its load.
import ./cart
import ./case_art
import ./jobs
import ./layout
import ./lobby
import ./pile { Placed }

// The picture is far wider than any window, and is cropped at the sides to fit.
const view_top = -242.0
const view_height = 270.0

pub view Scene() {
  <svg
    id="scene"
    viewBox="-900 {view_top} 1800 {view_height}"
    preserveAspectRatio="xMidYMid slice"
    role="img"
    aria-label="The cart in the lobby"
  >
    <lobby.Lobby ramps={jobs.all[0].ramps}/>
    <cart.Cart rolled={0.0}/>
    <cart.Porter rolled={0.0} tilt={0.0} is_alarmed={false}/>
    for placed in layout.stack(jobs.all[0].start).cases key placed.piece() {
      <Aboard placed={placed}/>
    }
  </svg>
}

view Aboard(placed: Placed) {
  live middle = cart.middle_of(placed)

  <g class="aboard" data-piece={placed.piece().name} transform="translate({@middle.x} {@middle.y})">
    <case_art.Marked case={placed.case}/>
  </g>
}
