import widgets/tabs
import widgets/toasts
import widgets/tooltips
import ./commands
import ./hand
import ./help
import ./job_tabs
import ./panel
import ./report
import ./rolling
import ./sound
import ./stage
import ./tray

view Page() {
  <div
    class="hotel"
    on.keydown={commands.press(event)}
    on.pointerup={hand.release(event)}
    on.pointercancel={hand.interrupt(event)}
  >
    <header class="dark">
      <h1>"The Runaway Luggage Cart"</h1>
      <job_tabs.JobTabs/>
      <div class="extras"><sound.MuteButton/><help.Help/></div>
    </header>
    <main>
      <tabs.Panel id="jobs" class="job-panel">
        <stage.Stage/>
        <tray.Tray/>
        <panel.Panel/>
      </tabs.Panel>
    </main>
    <hand.InHand/>
    if rolling.current is some(ride) and ride.is_over() { <report.Report trip={ride.trip}/> }
    <toasts.ToastList/>
    <tooltips.Tooltips/>
  </div>
}
