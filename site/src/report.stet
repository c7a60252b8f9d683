// What became of the load.
import widgets/dialog
import ./loading
import ./rolling
import ./trip { Trip }
import ./words

pub view Report(trip: Trip) {
  live tally = trip.tally()
  live left_behind = loading.job.luggage.size - @tally.loaded

  <dialog.Dialog class="report" aria-label="Delivery report" on.close={rolling.come_back()}>
    <h2>
      if @tally.aboard == 0 {
        "Oh, dear"
      } else if @tally.spilled > 0 {
        "A bumpy ride"
      } else if @left_behind > 0 {
        "Safe, but not everything"
      } else {
        "All delivered"
      }
    </h2>
    <p class="sum">
      <span><b>"{@tally.aboard}"</b>" delivered"</span>
      " + "
      <span><b>"{@tally.spilled}"</b>" spilled"</span>
      " = "
      <span><b>"{@tally.loaded}"</b>" loaded"</span>
    </p>
    if not trip.falls.is_empty() {
      <ol>
        for at, fall in trip.falls key at { <li>{words.fall(fall, trip)}</li> }
      </ol>
    }
    if @left_behind > 0 {
      <p class="left-behind">
        "{@left_behind.with_noun("case was", "cases were")} left on the shelf."
      </p>
    }
    <footer>
      <button class="primary" autofocus on.click={rolling.come_back()}>"Restack"</button>
    </footer>
  </dialog.Dialog>
}
