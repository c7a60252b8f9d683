// The picture, with the controls and the caption that go with it.
import ./commands { Button }
import ./focus
import ./hand
import ./loading
import ./rolling
import ./scene
import ./trip { Trip }
import ./words

const steepest_trial = 70

pub view Stage() {
  <div id="stage" class="stage dark">
    <scene.Scene/>
    <div class="controls">
      if rolling.current is some(ride) {
        <RideControls trip={ride.trip}/>
      } else {
        <LoadingControls/>
      }
    </div>
    <p class="caption" role="status">
      if rolling.current is some(ride) { {words.commentary(ride.trip)} } else { {focus.caption} }
    </p>
  </div>
}

view LoadingControls() {
  <div class="buttons">
    <Button command={:undo}/>
    <Button command={:redo}/>
    <Button command={:clear}/>
  </div>
  <TrialSlider/>
}

view RideControls(trip: Trip) {
  live tally = trip.tally()

  <div class="buttons">
    if rolling.is_rolling {
      <button on.click={rolling.end_ride()}>"Stop"</button>
      <button on.click={rolling.skip()}>"Skip"</button>
    }
  </div>
  <p class="plate gauge">
    <strong>{words.slope(trip.slope())}</strong>
    <span>"{@tally.aboard} aboard + {@tally.spilled} spilled = {@tally.loaded} loaded"</span>
  </p>
}

// The arrow keys stop here, or they would move the selected case too.
view TrialSlider() {
  <div class="plate trial">
    <label for="trial">"Try a slope"</label>
    <output for="trial">{words.slope(loading.trial_slope)}</output>
    <input
      id="trial"
      type="range"
      min={-steepest_trial}
      max={steepest_trial}
      list="level"
      disabled={hand.is_holding}
      aria-valuetext={words.slope(loading.trial_slope)}
      value={loading.trial_slope}
      on.input={loading.try_slope(value)}
      on.keydown={if event.key.starts_with("Arrow") { event.stop_propagation() }}
    />
    <datalist id="level"><option value="0"></option></datalist>
  </div>
}
