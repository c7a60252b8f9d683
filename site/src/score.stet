// How well a job was done.
import ./balance { Limits }
import ./jobs { Job }
import ./physics { Side }
import ./route
import ./trip { Trip }

pub type Stars = Int where 0 <= it <= 3

pub const spare_for_three_stars = 10

// How much steeper the route could be on this side. It's negative if the route is too steep
// already.
fn spare_on(limits: Limits, job: Job, side: Side) -> Int {
  limits.safe_lean(side) - route.steepest(job.ramps, side)
}

pub fn spare(limits: Limits, job: Job) -> Int {
  min(spare_on(limits, job, :back), spare_on(limits, job, :front))
}

// The side on which the route comes closest to these limits.
pub fn tighter_side(limits: Limits, job: Job) -> Side {
  if spare_on(limits, job, :back) == spare(limits, job) { :back } else { :front }
}

// Half of the job's luggage earns one star, all of it two, and all of it with slope to spare three.
pub fn stars(job: Job, finished: Trip) -> Stars {
  delivered = finished.tally().aboard
  if 2 * delivered < job.luggage.size { return 0 }
  if delivered < job.luggage.size { return 1 }
  limits = balance.limits(finished.loaded) else return 0
  if spare(limits, job) < spare_for_three_stars { 2 } else { 3 }
}
