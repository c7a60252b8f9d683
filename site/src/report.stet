// What became of the load.
import widgets/dialog
import ./job_tabs
import ./jobs
import ./loading
import ./rolling
import ./score { Stars }
import ./trip { Tally, Trip }
import ./words

pub view Report(trip: Trip) {
  live tally = trip.tally()
  live left_behind = loading.job.luggage.size - @tally.loaded
  live stars = score.stars(loading.job, loading.so_far.trips())
  live has_next = loading.job_index + 1 < jobs.all.size
  live moves_on = @has_next and @stars >= 2

  <dialog.Dialog class="report" aria-label="Delivery report" on.close={rolling.come_back()}>
    <job_tabs.StarRow stars={@stars}/>
    <h2>{headline(@tally, @left_behind)}</h2>
    <p class="sum">
      <span><b>"{@tally.aboard}"</b>" delivered"</span>
      " + "
      <span><b>"{@tally.spilled}"</b>" spilled"</span>
      " = "
      <span><b>"{@tally.loaded}"</b>" loaded"</span>
    </p>
    if not trip.falls.is_empty() {
      <ol>
        for at, fall in trip.falls key at { <li>{words.fall(fall, trip)}</li> }
      </ol>
    }
    if @left_behind > 0 {
      <p class="left-behind">
        "{@left_behind.with_noun("case was", "cases were")} left on the shelf."
      </p>
    }
    <p class="next-star">{next_star(@stars)}</p>
    <footer>
      <button
        class.primary={not @moves_on}
        autofocus={not @moves_on}
        on.click={rolling.come_back()}
      >
        "Restack"
      </button>
      if @has_next {
        <button
          class.primary={@moves_on}
          autofocus={@moves_on}
          on.click={job_tabs.open(loading.job_index + 1)}
        >
          "Next job"
        </button>
      }
    </footer>
  </dialog.Dialog>
}

fn headline(tally: Tally, left_behind: Int) -> Str {
  if tally.aboard == 0 { return "Oh, dear" }
  if tally.spilled > 0 { return "A bumpy ride" }
  if left_behind > 0 { "Safe, but not everything" } else { "All delivered" }
}

fn next_star(stars: Stars) -> Text {
  match stars {
    0 => "Deliver half of the guests' luggage for a star."
    1 => "Deliver all of it for a second star."
    2 => "For a third star, have {score.spare_for_three_stars}% of slope to spare each way."
    else => "The head porter almost smiled."
  }
}
