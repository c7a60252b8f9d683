// How well a job was done.
import ./balance { Limits }
import ./jobs { Job }
import ./physics { Side }
import ./pile { Pile }
import ./route
import ./trip { Trip }

pub type Stars = Int where 0 <= it <= 3

pub const spare_for_three_stars = 10

// How much steeper the route could be on this side. It's negative if the route is too steep
// already.
fn spare_on(limits: Limits, job: Job, side: Side) -> Int {
  limits.safe_lean(side) - route.steepest(job.ramps, side)
}

// The pile would stand on every slope of the route, even if it were this much steeper each way.
pub spec fn has_spare(pile: Pile, job: Job, percent: Int) -> Bool {
  (up, down) = (route.steepest(job.ramps, :back), route.steepest(job.ramps, :front))
  every slope: Int {
    if -up - percent <= slope <= down + percent { physics.stands(pile, slope) }
  }
}

pub fn spare(limits: Limits, job: Job) -> Int {
  min(spare_on(limits, job, :back), spare_on(limits, job, :front))
}

// The side on which the route comes closest to these limits.
pub fn tighter_side(limits: Limits, job: Job) -> Side {
  if spare_on(limits, job, :back) == spare(limits, job) { :back } else { :front }
}

// The load would still have stood on a route that was 10% steeper each way.
pub fn has_margin(job: Job, trip: Trip) -> Bool {
  claim result == has_spare(trip.loaded, job, 10)

  limits = balance.limits(trip.loaded) else return true
  prove if has_spare(trip.loaded, job, 10) {
    physics.stands(trip.loaded, -route.steepest(job.ramps, :back) - 10)
      and physics.stands(trip.loaded, route.steepest(job.ramps, :front) + 10)
  }

  spare(limits, job) >= spare_for_three_stars
}

// Half of the job's luggage earns one star, and all of it two. The third is for all of it within
// par, with slope to spare on every trip.
pub fn stars(job: Job, finished: [Trip]) -> Stars {
  spec count = finished.sum(trip => trip.aboard.cases.size)
  spec wanted = job.luggage.size

  require finished.all(trip => trip.has_arrived())

  claim if wanted > 0 {
    (result >= 1) == (2 * count >= wanted)
      and (result >= 2) == (count >= wanted)
      and (result == 3)
        == (count >= wanted
          and finished.size <= job.answers.size
          and (every trip in finished { has_spare(trip.loaded, job, 10) }))
  }

  delivered = finished.sum(trip => trip.aboard.cases.size)
  if 2 * delivered < job.luggage.size { return 0 }
  if delivered < job.luggage.size { return 1 }
  if finished.size <= job.par() and finished.all(trip => has_margin(job, trip)) { 3 } else { 2 }
}
