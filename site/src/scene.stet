// The big picture: the lobby, the cart and its load.
import ./cart
import ./case_art
import ./floor { Point, Stance }
import ./focus
import ./frame
import ./hand
import ./load
import ./loading
import ./lobby
import ./ride { Ride }
import ./rolling

// While the cart is being loaded, a group that can't stand is only shown starting to go.
const teeter_degrees = 7.0

pub view Scene() {
  <svg
    id="scene"
    viewBox={frame.view_box}
    role="img"
    aria-label="The cart in the lobby"
    on.touchmove={if hand.is_pointer_down { event.prevent_default() }}
  >
    if rolling.current is some(ride) { <Rolling ride={ride}/> } else { <Loading/> }
  </svg>
}

view Loading() {
  live slope = loading.trial_slope
  live tilt = floor.degrees_of(@slope)
  live is_tipping = focus.tipping is not none

  <g transform={frame.following(Stance { at: Point { x: 0.0, y: 0.0 }, degrees: @tilt })}>
    if @slope == 0 {
      <lobby.Lobby ramps={loading.job.ramps}/>
    } else {
      <lobby.TrialRamp slope={@slope}/>
    }
    <g id="rig" transform="rotate({@tilt.round_to(2)})">
      <cart.Cart rolled={0.0}/>
      <cart.Porter rolled={0.0} tilt={@tilt} is_alarmed={@is_tipping}/>
      <load.Load
        pile={hand.shown}
        slope={@slope}
        watched={focus.footing}
        tipped={if @is_tipping { teeter_degrees } else { 0.0 }}
      />
    </g>
  </g>
}

view Rolling(ride: Ride) {
  live stance = ride.stance()
  live rolled = ride.paces() * floor.pace_length
  live pulled_back = min(ride.now, ride.paces_left() / 16.0).clamp(0.0, 1.0)
  live underfoot = ride.ground.stance(ride.paces() - cart.porter_distance / floor.pace_length).at
  live dip = @underfoot.minus(@stance.at).rotated(-@stance.degrees).y
  live glances = ride.tumbles.map(it => it.glance(ride.now))

  <g
    class="rolling"
    transform={frame.following(@stance, pulled_back: @pulled_back, glances: @glances)}
  >
    <lobby.Lobby ramps={loading.job.ramps}/>
    <g id="rig" transform={@stance.transform()}>
      <cart.Cart rolled={@rolled}/>
      <cart.Porter
        rolled={@rolled}
        tilt={@stance.degrees}
        dip={@dip}
        is_alarmed={ride.is_spilling()}
      />
      <load.Load
        pile={ride.pile()}
        slope={ride.trip.slope()}
        watched={ride.watched()}
        tipped={ride.tipped()}
      />
    </g>
    for tumble in ride.tumbles key tumble.case.piece {
      <g class="spilled" transform={tumble.stance(ride.now).transform()}>
        <case_art.Marked case={tumble.case}/>
      </g>
    }
  </g>
}
