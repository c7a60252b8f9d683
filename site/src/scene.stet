// The big picture: the lobby, the cart and its load.
import ./cart
import ./floor { Point, Stance }
import ./focus
import ./frame
import ./hand
import ./load
import ./loading
import ./lobby

// While the cart is being loaded, a group that can't stand is only shown starting to go.
const teeter_degrees = 7.0

pub view Scene() {
  <svg
    id="scene"
    viewBox={frame.view_box}
    preserveAspectRatio="xMidYMid slice"
    role="img"
    aria-label="The cart in the lobby"
    on.touchmove={if hand.is_pressed { event.prevent_default() }}
  >
    <Loading/>
  </svg>
}

view Loading() {
  live slope = loading.trial_slope
  live tilt = floor.degrees_of(@slope)
  live is_tipping = focus.tipping is not none

  <g transform={frame.following(Stance { at: Point { x: 0.0, y: 0.0 }, degrees: @tilt })}>
    if @slope == 0 {
      <lobby.Lobby ramps={loading.job.ramps}/>
    } else {
      <lobby.TrialRamp slope={@slope}/>
    }
    <g id="rig" transform="rotate({@tilt.round_to(2)})">
      <cart.Cart rolled={0.0}/>
      <cart.Porter rolled={0.0} tilt={@tilt} is_alarmed={@is_tipping}/>
      <load.Load
        pile={hand.shown}
        slope={@slope}
        watched={focus.footing}
        tipped={if @is_tipping { teeter_degrees } else { 0.0 }}
      />
    </g>
  </g>
}
