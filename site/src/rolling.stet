// The ride that's under way or has just ended. The player's pile is kept as it was, to come back
// to.
import ./attempt { Attempt }
import ./hand
import ./loading
import ./ride { Ride }
import ./progress
import ./route
import ./score
import ./sound
import ./steps
import ./tools

pub var current: Ride? = none

// How the job stood when the ride began.
var began_with: Attempt? = none

pub live is_out = @current is not none
pub live is_rolling = @current is some(it) and not it.is_over()

// A ride is of the pile and the route that the forecast was about, and ends as the trip that's
// scored and settled does.
tested claim if @current is some(it) {
  it.trip.loaded == loading.stacked
    and it.trip.slopes == route.slopes(loading.job.ramps)
    and (not it.is_over() or loading.so_far.trips().last() == it.trip)
}

pub fn start() {
  // A press that hasn't become a drag yet mustn't become one on the way.
  hand.cancel()
  tools.relax()
  @current = Ride(loading.stacked, route.slopes(loading.job.ramps))
  @began_with = loading.so_far
  sound.ring()
  Window.scroll_into_view("stage")
}

pub fn skip() {
  if edit @current is some(it) { it.finish() }
  award_if_over()
}

fn advance(seconds: F64) {
  if edit @current is some(it) {
    before = it.now
    it.advance(seconds)
    landed = it.tumbles.filter(tumble => before < tumble.lands_at() <= it.now)
    if landed.max_by(tumble => tumble.case.kg) is some(heaviest) { sound.thud(heaviest.case.kg) }
  }

  award_if_over()
}

fn award_if_over() {
  if @current is some(it) and it.is_over() {
    progress.note_stars(loading.job, score.stars(loading.job, loading.so_far.trips()))
    sound.ring()
  }
}

pub fn end_ride() { @current = none }

pub fn go_back_for_the_rest() {
  end_ride()
  steps.settle_trip()
}

// Another tab can change the job in the middle of a ride, or while its report is up.
task give_way {
  run while @is_out and @began_with != loading.so_far

  end_ride()
}

task roll {
  run while @is_rolling

  var last_frame = await Window.next_frame()
  loop {
    now = await Window.next_frame()

    // A hidden tab gets no frames, so a long gap counts as a short one.
    advance(min(now - last_frame, 100.0) / 1000.0)
    last_frame = now
  }
}
