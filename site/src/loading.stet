// The job that's open, the pile that's being built for it, and the slope that it's being tried on.
import ./jobs
import ./progress

pub var job_index = progress.last_job_index()
pub live job = jobs.all[@job_index]

// This is what's saved and not a copy, so every tab shows the same trips and the same pile.
pub live so_far = progress.attempt_at(@job)
pub live stacked = @so_far.pile

pub var trial_slope = 0

pub fn open(index: Int) {
  @job_index = index
  progress.note_open(@job)
}

// Tilts the cart where it stands, to see how the pile takes it.
pub fn try_slope(slope: Int) { @trial_slope = slope }
