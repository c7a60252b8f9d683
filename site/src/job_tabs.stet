// The row of jobs, with the stars won in each.
import widgets/tabs
import ./hand
import ./jobs
import ./loading
import ./progress
import ./rolling
import ./score { Stars }
import ./tools

pub fn open(index: Int) {
  if index == loading.job_index { return }
  hand.cancel()
  rolling.end_ride()
  tools.relax()
  loading.open(index)
}

pub view JobTabs() {
  <tabs.Tabs
    id="jobs"
    class="jobs"
    aria-label="Jobs"
    items={List.filled_by(jobs.all.size, index => Int(index))}
    selected={loading.job_index}
    on.select={open(value)}
  >
    view label(index) {
      <span class="job" data-tip={jobs.all[index].title}>
        <span>"{index + 1}" <span class="sr-only">". {jobs.all[index].title}"</span></span>
        <StarRow stars={progress.best_stars(jobs.all[index])}/>
      </span>
    }
  </tabs.Tabs>
}

pub view StarRow(stars: Stars) {
  <svg class="stars" viewBox="0 0 36 12" role="img" aria-label="{stars} of 3 stars">
    for star in 0..3 {
      <path
        class.won={star < stars}
        d="M {6 + 12 * star} 0.5 l 1.6 3.7 4 0.4 -3 2.7 0.9 3.9 -3.5 -2 -3.5 2 0.9 -3.9 -3 -2.7 4 -0.4 Z"
      />
    }
  </svg>
}
