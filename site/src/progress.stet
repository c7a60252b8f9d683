// What's kept in the browser between visits. It's filed by each job's title.
import json { Json }
import storage
import ./jobs { Job }
import ./layout { Place }
import ./pile { Pile }
import ./score { Stars }

data Progress {
  open_job: Text = "",
  stars: Map<Text, Stars> = Map(),
  piles: Map<Text, List<Place>> = Map(),
  is_muted: Bool = false,
}

Progress is Json

live saved = storage.slot("luggage-cart", Progress {})

pub live is_muted = @saved.value.is_muted

pub fn last_job_index() -> Int {
  jobs.all.find_where(job => job.title == @saved.value.open_job) else 0
}

pub fn best_stars(job: Job) -> Stars { @saved.value.stars.get(job.title) else 0 }

// What's saved may have been written by hand, so it's stacked again by the rules.
pub fn pile_for(job: Job) -> Pile {
  places = @saved.value.piles.get(job.title) else return layout.stack(job.start)
  layout.stack(places.filter(place => job.luggage.has(place.piece)))
}

pub fn note_muted(muted: Bool) { @saved.change(it => it.is_muted = muted) }

pub fn note_open(job: Job) { @saved.change(it => it.open_job = copy job.title) }

pub fn note_pile(job: Job, pile: Pile) {
  @saved.change(it => it.piles[job.title] = layout.of(pile))
}

pub fn note_stars(job: Job, stars: Stars) {
  @saved.change(it => it.stars[job.title] = max(stars, it.stars.get(job.title) else 0))
}
