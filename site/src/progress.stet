// What's kept in the browser between visits. It's filed by each job's title.
import json { Json }
import storage
import ./jobs { Job }
import ./layout { Place }
import ./pile { Pile }
import ./score { Stars }

data Progress {
  open_job: Text = "",
  stars: Map<Text, Stars> = Map(),
  piles: Map<Text, List<Place>> = Map(),
  is_muted: Bool = false,
}

Progress is Json

// What's saved may have been written by hand, so it's stacked again by the rules.
fn Progress.pile_for(self, job: Job) -> Pile {
  // Stars go by the number of cases, so no other luggage may get aboard.
  claim every case in result.cases { job.luggage.has(case.piece()) }

  places = @piles.get(job.title) else job.start
  layout.stack(places.filter(place => job.luggage.has(place.piece)))
}

live saved = storage.slot("luggage-cart", Progress {})

pub live is_muted = @saved.value.is_muted

pub fn last_job_index() -> Int {
  jobs.all.find_where(job => job.title == @saved.value.open_job) else 0
}

pub fn best_stars(job: Job) -> Stars { @saved.value.stars.get(job.title) else 0 }

pub fn pile_for(job: Job) -> Pile { @saved.value.pile_for(job) }

pub fn note_muted(muted: Bool) { @saved.change(it => it.is_muted = muted) }

pub fn note_open(job: Job) { @saved.change(it => it.open_job = copy job.title) }

// Returns false, and keeps what's saved, if that's no longer the pile that the player has `seen`.
// A tab that was asleep may not have heard of another's changes.
pub fn replace_pile(job: Job, seen: Pile, next: Pile) -> Bool {
  @saved.change(it => {
    is_current = it.pile_for(job) == seen
    if is_current { it.piles[job.title] = layout.of(next) }
    is_current
  })
}

pub fn note_stars(job: Job, stars: Stars) {
  @saved.change(it => it.stars[job.title] = max(stars, it.stars.get(job.title) else 0))
}
