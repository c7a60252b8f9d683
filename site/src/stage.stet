// The picture, with the controls and the caption that lie over it.
import ./commands { Button }
import ./focus
import ./loading
import ./scene
import ./words

const steepest_trial = 70

pub view Stage() {
  <div class="stage dark">
    <scene.Scene/>
    <div class="controls">
      <div class="history">
        <Button command={:undo}/>
        <Button command={:redo}/>
        <Button command={:clear}/>
      </div>
      <TrialSlider/>
    </div>
    <p class="caption" role="status">{focus.caption}</p>
  </div>
}

// The arrow keys stop here, or they would move the selected case too.
view TrialSlider() {
  <div class="plate trial">
    <label for="trial">"Try a slope"</label>
    <output for="trial">{words.slope(loading.trial_slope)}</output>
    <input
      id="trial"
      type="range"
      min={-steepest_trial}
      max={steepest_trial}
      list="level"
      aria-valuetext={words.slope(loading.trial_slope)}
      value={loading.trial_slope}
      on.input={loading.try_slope(value)}
      on.keydown={if event.key.starts_with("Arrow") { event.stop_propagation() }}
    />
    <datalist id="level"><option value="0"></option></datalist>
  </div>
}
