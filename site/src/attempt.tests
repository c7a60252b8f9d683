import ./helpers { jumbled, pile_of }
import ./jobs { first_day }

fn figures(count: Count) -> List<Int> {
  [count.delivered, count.spilled, count.aboard, count.waiting, count.total]
}

// The night porter's pile delivers the suitcase, and spills the rose hatbox and the trunk.
fn second_trip() -> Attempt { replay(first_day, [first_day.start], []) }

test "going back settles each case where its trip left it, and brings an empty cart" {
  first = replay(first_day, [], first_day.start)
  expect figures(first.count()) == [0, 0, 3, 1, 4]
  expect figures(first.final_count()) == [1, 2, 0, 1, 4]
  expect first.gone_back() == second_trip() and second_trip().trip_number() == 2
  expect first_day.luggage.map(piece => second_trip().whereabouts(piece))
    == [:spilled, :delivered, :spilled, :waiting]
  expect figures(second_trip().count()) == [1, 2, 0, 1, 4]
}

test "only a case that's still to go can be loaded" {
  for piece in Piece.all {
    next = second_trip().with_pile(pile_of([(piece, 20, 0)]))
    expect (next is not none) == (piece == :mint_hatbox)
  }
}

test "there's no going back with an empty cart, an empty shelf or no trip left" {
  trunk = Place { piece: :steamer_trunk, x: 5, y: 0 }
  suitcase = Place { piece: :tan_suitcase, x: 20, y: 0 }
  expect replay(first_day, [], [trunk]).gone_back() is not none
  expect Attempt(first_day).gone_back() is none
  expect replay(first_day, [], first_day.answers[0]).gone_back() is none
  expect replay(first_day, [[trunk]], [suitcase]).gone_back() is none
}

test "starting over gives the first trip's pile as it was rolled, with what spilled" {
  expect second_trip().started_over() == replay(first_day, [], first_day.start)
  expect Attempt(first_day).started_over() is none
}

test "a replay leaves out empty trips, trips past the limit, and cases that have gone already" {
  mint = Place { piece: :mint_hatbox, x: 80, y: 0 }
  parrot = Place { piece: :parrot, x: 0, y: 0 }
  replayed = replay(first_day, [[], [parrot], first_day.start, [mint]], first_day.start + [mint])
  expect replayed.settled == second_trip().settled and layout.of(replayed.pile) == [mint]
}

test "through any run of trips, the count is what the trips themselves add up to" (seed: u64) {
  job = jobs.all[Int(seed % u64(jobs.all.size))]
  var attempt = Attempt(job), delivered = 0, spilled = 0
  for number in 1..=job.par() + 1 {
    pile = jumbled(attempt.waiting(), seed +% u64(number))
    attempt = attempt.with_pile(pile) else panic("the pile is of waiting cases")
    (aboard, total) = (pile.cases.size, job.luggage.size)
    waiting = total - delivered - spilled - aboard
    expect figures(attempt.count()) == [delivered, spilled, aboard, waiting, total]
    written = attempt.settled.map(trip => layout.of(trip.loaded))
    expect replay(job, written, layout.of(pile)) == attempt

    var trip = Trip(pile, route.slopes(job.ramps))
    trip.finish()
    delivered += trip.tally().aboard
    spilled += trip.tally().spilled
    expect figures(attempt.final_count()) == [delivered, spilled, 0, waiting, total]
    expect attempt.can_go_back() == (aboard > 0 and waiting > 0 and number <= job.par())
    attempt = attempt.gone_back() else return
  }
}
