// What became of the load.
import widgets/dialog
import ./attempt { Attempt, Count }
import ./job_tabs
import ./jobs
import ./loading
import ./rolling
import ./score { Stars }
import ./trip { Tally, Trip }
import ./words

pub view Report(trip: Trip) {
  live tally = trip.tally()
  live whole = loading.so_far.final_count()
  live stars = score.stars(loading.job, loading.so_far.trips())
  live has_next = loading.job_index + 1 < jobs.all.size
  live moves_on = @has_next and @stars >= 2
  live goes_on = loading.so_far.can_go_back() and trip.falls.is_empty()
  live tries_again = not @moves_on and not @goes_on

  <dialog.Dialog class="report" aria-label="Delivery report" on.close={rolling.end_ride()}>
    <job_tabs.StarRow stars={@stars}/>
    <h2>{headline(@tally, @whole)}</h2>
    <p class="sum">
      <span><b>"{@tally.aboard}"</b>" delivered"</span>
      " + "
      <span><b>"{@tally.spilled}"</b>" spilled"</span>
      " = "
      <span><b>"{@tally.loaded}"</b>" loaded"</span>
    </p>
    if not trip.falls.is_empty() {
      <ol>
        for at, fall in trip.falls key at { <li>{words.fall(fall, trip)}</li> }
      </ol>
    }
    if loading.so_far.trip_number() > 1 {
      <p class="whole-job">
        <strong>"Whole job:"</strong>
        " "
        <span>
          "{@whole.delivered} delivered + {@whole.spilled} spilled + {@whole.waiting} waiting = {@whole.total}"
        </span>
      </p>
    }
    if @whole.waiting > 0 {
      <p class="left-behind">
        "{@whole.waiting.with_noun("case was", "cases were")} left on the shelf."
      </p>
    }
    <p class="next-star">{next_star(@stars, loading.so_far)}</p>
    <footer>
      if loading.so_far.can_go_back() {
        <button
          class="go-back"
          class.primary={@goes_on}
          autofocus={@goes_on}
          on.click={rolling.go_back_for_the_rest()}
        >
          "Go back for the rest"
        </button>
      }
      <button class.primary={@tries_again} autofocus={@tries_again} on.click={rolling.end_ride()}>
        "Restack"
      </button>
      if @has_next {
        <button
          class.primary={@moves_on}
          autofocus={@moves_on}
          on.click={job_tabs.open(loading.job_index + 1)}
        >
          "Next job"
        </button>
      }
    </footer>
  </dialog.Dialog>
}

fn headline(ride: Tally, whole: Count) -> Str {
  if whole.delivered == 0 { return "Oh, dear" }
  if ride.spilled > 0 { return "A bumpy ride" }
  if whole.spilled > 0 { return "Not everything made it" }
  if whole.waiting > 0 { "Safe, but not everything" } else { "All delivered" }
}

// It says to start over where the settled trips have put the next star out of reach.
fn next_star(stars: Stars, so_far: Attempt) -> Text {
  Count { spilled, total, .. } = so_far.count()
  match stars {
    0 if 2 * spilled > total => "Start over, and deliver half of the guests' luggage for a star."
    0 => "Deliver half of the guests' luggage for a star."
    1 if spilled > 0 => "Start over, and deliver all of it for a second star."
    1 => "Deliver all of it for a second star."
    2 => "For a third star, {third_star(so_far)}."
    else => "The head porter almost smiled."
  }
}

fn third_star(so_far: Attempt) -> Text {
  margin = "{score.spare_for_three_stars}% of slope to spare each way"
  too_close = so_far.trips().find_where(trip => not score.has_margin(so_far.job, trip))
  if so_far.trip_number() > so_far.job.par() {
    par = "start over and finish within par, which is {so_far.job.par().with_noun("trip", "trips")}"
    return if too_close is none { par } else { "{par}, with {margin}" }
  }

  match too_close {
    some(at) if at < so_far.settled.size =>
      "start over and have {margin} on every trip. Trip {at + 1} had less"
    else => "have {margin}"
  }
}
