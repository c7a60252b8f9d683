import ./helpers { jumbled }
import ./jobs
import ./luggage { Case, Turns }
import ./balance
import ./route
import ./trip { Trip }

fn loaded(so_far: Attempt, pile: Pile) -> Attempt {
  so_far.with_pile(pile) else panic("the pile is of cases that are still to go")
}

test "hints lead from any start to the head porter's pile, in no more steps than there are cases" {
  job = jobs.all[each(0..jobs.all.size)]
  trips_done = each(0..job.par())
  answer = job.answers[trips_done]
  start = attempt.replay(job, job.answers[..trips_done], [])
  var pile = Pile()
  if each(false, true) {
    for piece in start.waiting() { pile = moves.load(pile, piece) else pile }
  }

  for _ in start.waiting() { pile = next(loaded(start, pile))?.pile else pile }
  expect next(loaded(start, pile)) is none and is_finished(loaded(start, pile))
  expect pile == layout.stack(answer)
}

test "a hint keeps a case that can stay where it is" {
  job = jobs.first_day
  places = [Place { piece: :rose_hatbox, x: 80, y: 0 }]
  expect next(attempt.replay(job, [], places)).map(hint => layout.of(hint.pile))
    == job.answers[0][..1] + places
}

// The head porter takes the trunk, and then the hatboxes. The player has a free hand otherwise.
const trunk = Place { piece: :steamer_trunk, x: 5, y: 0 }
const rose = Place { piece: :rose_hatbox, x: 5, y: 0 }
const mint = Place { piece: :mint_hatbox, x: 55, y: 0 }

const two_trips = Job {
  ..jobs.first_day,
  luggage: [:rose_hatbox, :steamer_trunk, :mint_hatbox],
  answers: [[trunk], [mint, rose]],
}

test "a last hint takes off what the head porter leaves for a later trip" {
  so_far = attempt.replay(two_trips, [], [trunk, Place { ..rose, y: 50 }])
  expect not is_finished(so_far)
  expect next(so_far) == Hint { piece: none, pile: layout.stack([trunk]), shelved: [:rose_hatbox] }
}

test "the head porter is followed by what's still to go, however the rest went" {
  spilled = Place { ..trunk, turns: 3, is_flipped: true }
  expect attempt.replay(two_trips, [[spilled]], []).count().spilled == 1
  expect answer_for(attempt.replay(two_trips, [[spilled]], [rose])) == [mint, rose]
  expect answer_for(attempt.replay(two_trips, [[rose]], [])) is none
  expect answer_for(attempt.replay(two_trips, [[trunk], [rose]], [])) is none
}

test "of two cases with the same area, the one that's first on the shelf is added" {
  (first, second) = each((Piece.champagne, Piece.parrot), (Piece.parrot, Piece.champagne))
  job = Job { ..two_trips, luggage: [:rose_hatbox, :mint_hatbox, first, second], answers: [[]] }
  expect next(attempt.replay(job, [[rose]], []))?.piece == first
}

// It's none if anything would fall.
fn spare_on_a_ride(pile: Pile, job: Job) -> Int? {
  limits = try balance.limits(pile)
  if job.ramps.any(ramp => balance.first_to_fall(pile, ramp.slope) is not none) { return none }
  if balance.first_to_fall(pile, 0) is not none { return none }
  slopes = job.ramps.map(ramp => Int(ramp.slope)) + [0]
  min(limits.uphill + (slopes.min() else 0), limits.downhill - (slopes.max() else 0))
}

// Tries the piece in every pose, every 5 cm across and up.
fn most_spare_with(pile: Pile, piece: Piece, job: Job) -> Int? {
  var spares = List<Int>()
  for pose in 0..8 {
    for y in 0..190 by 5 {
      if y > 0 and not pile.cases.any(it => it.y + it.case.height == y) { continue }
      for x in -25..=125 by 5 {
        var tried = copy pile
        if not tried.put(Case.posed(piece, Turns(pose / 2), pose % 2 == 1), x, y) { continue }
        if spare_on_a_ride(tried, job) is some(spare) { spares.push(spare) }
      }
    }
  }

  spares.max()
}

test "without the head porter, a hint does as well as trying everything, and nothing falls" (
  seed: u64,
) {
  set_time_limit(120s)
  job = jobs.all[Int(seed % u64(jobs.all.size))]
  gone = job.luggage[Int(seed / 16 % u64(job.luggage.size))]
  start = attempt.replay(job, [[Place { piece: gone, x: 0, y: 0 }]], [])
  so_far = loaded(start, jumbled(start.waiting()[..Int(seed / 512 % 3)], seed))

  var expected: (Piece, Int)? = none, largest = 0
  for piece in so_far.waiting() {
    area: Int = piece.width * piece.height
    if area > largest and most_spare_with(so_far.pile, piece, job) is some(spare) {
      (expected, largest) = ((piece, spare), area)
    }
  }

  expect not is_finished(so_far) and (next(so_far) is none) == (expected is none)
  (given, (piece, spare)) = (next(so_far) else return, expected else return)
  expect given.piece == piece and spare_on_a_ride(given.pile, job) == spare
  expect moves.without(given.pile, piece) == so_far.pile and given.shelved.is_empty()
  var trip = Trip(given.pile, route.slopes(job.ramps))
  trip.finish()
  expect trip.falls.is_empty()
}

test "from any careless pile, hints end with just the head porter's cases, each in his place" (
  seed: u64,
) {
  job = jobs.all[Int(seed % u64(jobs.all.size))]
  trips_done = Int(seed / 16 % u64(job.par()))
  start = attempt.replay(job, job.answers[..trips_done], [])

  // The careless cases go on top of some of his, where they may be able to stay.
  his = job.answers[trips_done][..Int(seed / 64 % 5)]
  var pile = layout.stack(his + layout.of(jumbled(start.waiting(), seed)))
  for _ in start.waiting() { pile = next(loaded(start, pile))?.pile else pile }
  expect is_finished(loaded(start, pile))
  expect layout.of(pile).sorted_by(it => Int(it.piece))
    == job.answers[trips_done].sorted_by(it => Int(it.piece))
}
