// How far a job has got: the trips that are settled, and the pile for the next one.
import ./jobs { Job }
import ./layout { Place }
import ./luggage { Piece }
import ./pile { Pile }
import ./route
import ./trip { Trip }

part proofs/attempt

pub type Attempt {
  pub readonly job: Job,
  pub readonly settled: List<Trip>,
  pub readonly pile: Pile,
}
  // No case is loaded for two trips, and no other job's luggage is loaded at all.
  claim every piece: Piece {
    @settled.count(trip => trip.loaded.has(piece)) + Int(@pile.has(piece))
      <= Int(@job.luggage.has(piece))
  }
  // Every settled trip took the job's route, to its end.
  claim every trip in @settled { has_run(trip, @job) }
  // With the one that's being loaded, there's at most one trip more than par.
  claim @settled.size <= @job.par()

spec fn has_run(trip: Trip, job: Job) -> Bool {
  trip.has_arrived() and route.is_laid_out(trip.slopes, job.ramps)
}

pub fn Attempt.new(take job: Job) -> Attempt {
  claim result.job == job and result.settled.is_empty() and result.pile.cases.is_empty()

  Attempt { job, settled: [], pile: Pile() }
}

pub fn Attempt.trip_number(self) -> Int { @settled.size + 1 }

// The case is this job's, and is either aboard or waiting.
pub fn Attempt.is_to_go(self, piece: Piece) -> Bool {
  @job.luggage.has(piece) and not @settled.any(trip => trip.loaded.has(piece))
}

// They're in shelf order.
pub fn Attempt.waiting(self) -> List<Piece> {
  @job.luggage.filter(piece => @whereabouts(piece) == :waiting)
}

// Puts another pile on the cart. It's none if that holds a case that isn't still to go.
pub fn Attempt.with_pile(self, take pile: Pile) -> Attempt? {
  claim (result is not none) == every case in pile.cases { @is_to_go(case.piece()) }
  claim if result is some(next) {
    (next.job, next.settled, next.pile) == (@job, @settled, pile)
  }

  if not pile.cases.all(case => @is_to_go(case.piece())) { return none }
  Attempt { ..self, pile }
}

// The settled trips, and then this one as it will end.
pub fn Attempt.trips(self) -> List<Trip> {
  claim result.last() is some(last) and result == @settled + [last] and last.loaded == @pile
  claim every trip in result { has_run(trip, @job) }

  var trip = Trip(@pile, route.slopes(@job.ramps))
  trip.finish()
  @settled + [trip]
}

pub fn Attempt.can_go_back(self) -> Bool {
  not @pile.cases.is_empty() and not @waiting().is_empty() and @trip_number() < @job.trips_allowed()
}

// Settles this trip, and brings an empty cart.
pub fn Attempt.gone_back(self) -> Attempt? {
  claim (result is not none)
    == (not @pile.cases.is_empty()
      and @settled.size < @job.par()
      and (any piece in @job.luggage { @whereabouts(piece) == :waiting }))
  claim if result is some(next) {
    next.job == @job
      and next.pile.cases.is_empty()
      and next.settled.last() is some(last)
      and next.settled == @settled + [last]
      and last.loaded == @pile
  }

  if not @can_go_back() { return none }
  Attempt { job: @job, settled: @trips(), pile: Pile() }
}

// Returns to the first trip, with its pile as it was rolled.
pub fn Attempt.started_over(self) -> Attempt? {
  claim (result is none) == @settled.is_empty()
  claim if result is some(next) {
    next.job == @job and next.settled.is_empty() and next.pile == @settled[0].loaded
  }

  first = try @settled.first()
  Attempt { job: @job, settled: [], pile: first.loaded }
}

pub type Whereabouts = delivered | spilled | aboard | waiting

pub fn Attempt.whereabouts(self, piece: Piece) -> Whereabouts {
  // Only one of these can be the result, so no case is ever in two places.
  claim (result == :delivered) == any trip in @settled { trip.aboard.has(piece) }
  claim (result == :spilled) == any trip in @settled { has_spilled(trip, piece) }
  claim (result == :aboard) == @pile.has(piece)

  // One that's been delivered or spilled can't be loaded again.
  claim @is_to_go(piece) == (@job.luggage.has(piece) and result is :aboard | :waiting)

  prove every trip in @settled {
    trip.loaded.has(piece) == (trip.aboard.has(piece) or has_spilled(trip, piece))
      and not (trip.aboard.has(piece) and has_spilled(trip, piece))
  } by {
    arrives_or_spills(trip, piece)
  }

  proof only_one_took_it(@settled, piece)
  locate(piece, @settled, @pile)
}

spec fn has_spilled(trip: Trip, piece: Piece) -> Bool {
  any case in trip.falls.flat_map(fall => fall.cases) { case.piece() == piece }
}

fn locate(piece: Piece, ended: [Trip], pile: Pile) -> Whereabouts {
  if ended.any(trip => trip.aboard.has(piece)) { return :delivered }
  if ended.any(trip => trip.loaded.has(piece)) { return :spilled }
  if pile.has(piece) { :aboard } else { :waiting }
}

pub data Count { delivered: Size, spilled: Size, aboard: Size, waiting: Size, total: Size }

fn count_of(job: Job, ended: [Trip], pile: Pile) -> Count {
  places = job.luggage.map(piece => locate(piece, ended, pile))
  Count {
    delivered: places.count(it => it == :delivered),
    spilled: places.count(it => it == :spilled),
    aboard: places.count(it => it == :aboard),
    waiting: places.count(it => it == :waiting),
    total: job.luggage.size,
  }
}

// Each figure is counted by itself, and they still add up.
pub fn Attempt.count(self) -> Count {
  claim result.delivered + result.spilled + result.aboard + result.waiting == result.total
  claim result.total == @job.luggage.size
  claim result.delivered == @job.luggage.count(piece => @whereabouts(piece) == :delivered)
  claim result.spilled == @job.luggage.count(piece => @whereabouts(piece) == :spilled)
  claim result.aboard == @job.luggage.count(piece => @whereabouts(piece) == :aboard)

  count_of(@job, @settled, @pile)
}

// The count once this trip has ended.
pub fn Attempt.final_count(self) -> Count {
  claim result.delivered + result.spilled + result.waiting == result.total
  claim result.total == @job.luggage.size

  count_of(@job, @trips(), Pile())
}

// Plays a job again from the piles that were written down. They may have been written by hand, so
// a case or a trip that the rules don't allow is left out.
pub fn replay(job: Job, settled: [List<Place>], aboard: [Place]) -> Attempt {
  claim result.job == job

  var attempt = Attempt(job)
  for places in settled {
    attempt = attempt.loaded_with(places).gone_back() else attempt
  }

  attempt.loaded_with(aboard)
}

fn Attempt.loaded_with(self, places: [Place]) -> Attempt {
  Attempt { ..self, pile: layout.stack(places.filter(place => @is_to_go(place.piece))) }
}
