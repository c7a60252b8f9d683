import ./helpers { pile_of }
import ./layout
import ./moves
import ./pile { Pile }
import ./route { Ramp, Slope }

fn stars_for(job: Job, pile: Pile) -> Stars {
  var trip = Trip(pile, route.slopes(job.ramps))
  trip.finish()
  stars(job, trip)
}

test "the head porter's pile earns three stars in every job" {
  job = jobs.all[each(0..jobs.all.size)]
  pile = layout.stack(job.answers[0])
  expect job.luggage.all(piece => pile.has(piece)) and pile.cases.size == job.luggage.size
  expect stars_for(job, pile) == 3
}

test "no job is done just by loading its cases in order" {
  job = jobs.all[each(0..jobs.all.size)]
  var pile = layout.stack(job.start)
  for piece in job.luggage.filter(piece => not pile.has(piece)) {
    pile = moves.load(pile, piece) else pile
  }

  expect stars_for(job, pile) < 2
}

test "stars are for half, all, and all with ten to spare" {
  // The wardrobe alone takes 46% uphill and 31% downhill.
  pile = pile_of([(:wardrobe, 20, 0)])
  cases: List<(Slope, Int)> = [(21, 3), (22, 2), (31, 2), (32, 0), (-36, 3), (-37, 2), (-47, 0)]
  for (slope, expected) in cases {
    job = Job { ..jobs.all[0], luggage: [:wardrobe], ramps: [Ramp { name: "Ramp", slope }] }
    expect stars_for(job, pile) == expected
  }

  expect stars_for(Job { ..jobs.all[0], luggage: [:wardrobe, :valise] }, pile) == 1
  expect stars_for(Job { ..jobs.all[0], luggage: [:wardrobe, :valise, :parrot] }, pile) == 0
}
