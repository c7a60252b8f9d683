import ./helpers { pile_of }
import ./layout
import ./moves
import ./pile { Pile }
import ./route { Ramp, Slope }

fn stars_for_trips(job: Job, piles: [Pile]) -> Stars {
  stars(job, piles.map(pile => {
    var trip = Trip(pile, route.slopes(job.ramps))
    trip.finish()
    trip
  }))
}

fn stars_for(job: Job, pile: Pile) -> Stars { stars_for_trips(job, [pile]) }

test "the head porter's trips earn three stars in every job" {
  job = jobs.all[each(0..jobs.all.size)]
  piles = job.answers.map(answer => layout.stack(answer))
  expect piles.map(pile => layout.of(pile)) == job.answers
  expect job.luggage.all(piece => piles.count(pile => pile.has(piece)) == 1)
  expect piles.sum(pile => pile.cases.size) == job.luggage.size
  expect stars_for_trips(job, piles) == 3
}

test "no job is done just by loading its cases in order" {
  job = jobs.all[each(0..jobs.all.size)]
  var piles = List<Pile>()
  for _ in 0..job.par() {
    var pile = if piles.is_empty() { layout.stack(job.start) } else { Pile() }
    for piece in job.luggage.filter(
      it => not pile.has(it) and not piles.any(gone => gone.has(it))
    ) {
      pile = moves.load(pile, piece) else pile
    }

    piles.push(pile)
  }

  expect stars_for_trips(job, piles) < 2
}

test "stars are for half, all, and all with ten to spare" {
  // The wardrobe alone takes 46% uphill and 31% downhill.
  pile = pile_of([(:wardrobe, 20, 0)])
  cases: List<(Slope, Int)> = [(21, 3), (22, 2), (31, 2), (32, 0), (-36, 3), (-37, 2), (-47, 0)]
  for (slope, expected) in cases {
    job = Job { ..jobs.first_day, luggage: [:wardrobe], ramps: [Ramp { name: "Ramp", slope }] }
    expect stars_for(job, pile) == expected
  }

  expect stars_for(Job { ..jobs.first_day, luggage: [:wardrobe, :valise] }, pile) == 1
  expect stars_for(Job { ..jobs.first_day, luggage: [:wardrobe, :valise, :parrot] }, pile) == 0
}

test "stars count every trip, and the third needs par and ten to spare on each" {
  // The wardrobe alone takes 31% downhill, and the valise far more.
  (tall, low) = (pile_of([(:wardrobe, 20, 0)]), pile_of([(:valise, 20, 0)]))
  cases: List<(Slope, Int, Int)> = [(21, 2, 3), (21, 3, 3), (21, 1, 2), (22, 2, 2), (32, 2, 1)]
  for (slope, par, expected) in cases {
    job = Job {
      ..jobs.first_day,
      luggage: [:wardrobe, :valise],
      ramps: [Ramp { name: "Ramp", slope }],
      answers: List.filled(par, List<layout.Place>()),
    }

    expect stars_for_trips(job, [tall, low]) == expected
    expect stars_for_trips(job, [low, tall]) == expected
  }
}
