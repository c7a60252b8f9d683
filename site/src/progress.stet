// What's kept in the browser between visits. It's filed by each job's title.
import json { Json }
import storage
import ./attempt { Attempt }
import ./jobs { Job }
import ./layout { Place }
import ./score { Stars }

// `settled` has each settled trip's pile as it was rolled, since the rest follows from that.
data Progress {
  open_job: Text = "",
  stars: Map<Text, Stars> = Map(),
  piles: Map<Text, List<Place>> = Map(),
  is_muted: Bool = false,
  settled: Map<Text, List<List<Place>>> = Map(),
}

Progress is Json

fn Progress.attempt_at(self, job: Job) -> Attempt {
  // Stars go by the number of cases, so no other luggage may get aboard.
  claim result.job == job and every case in result.pile.cases { job.luggage.has(case.piece()) }

  attempt.replay(job, @settled.get(job.title) else [], @piles.get(job.title) else job.start)
}

live saved = storage.slot("luggage-cart", Progress {})

pub live is_muted = @saved.value.is_muted

pub fn last_job_index() -> Int {
  jobs.all.find_where(job => job.title == @saved.value.open_job) else 0
}

pub fn best_stars(job: Job) -> Stars { @saved.value.stars.get(job.title) else 0 }

pub fn attempt_at(job: Job) -> Attempt { @saved.value.attempt_at(job) }

pub fn note_muted(muted: Bool) { @saved.change(it => it.is_muted = muted) }

pub fn note_open(job: Job) { @saved.change(it => it.open_job = copy job.title) }

// Returns false, and keeps what's saved, if that's no longer what the player has `seen`. A tab that
// was asleep may not have heard of another's changes.
pub fn replace_attempt(seen: Attempt, next: Attempt) -> Bool {
  @saved.change(it => {
    if it.attempt_at(next.job) != seen { return false }
    it.piles[next.job.title] = layout.of(next.pile)
    it.settled[next.job.title] = next.settled.map(trip => layout.of(trip.loaded))
    true
  })
}

pub fn note_stars(job: Job, stars: Stars) {
  @saved.change(it => it.stars[job.title] = max(stars, it.stars.get(job.title) else 0))
}
