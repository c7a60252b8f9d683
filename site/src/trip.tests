import ./helpers { Drop, dropped, pile_of }
import ./luggage { Piece }
import ./route { Ramp, Slope }

fn roll(pile: Pile, steepest: [Slope]) -> Trip {
  var trip = Trip(pile, route.slopes(steepest.map(slope => Ramp { name: "Ramp", slope })))
  trip.finish()
  trip
}

fn story(trip: Trip) -> List<(Int, List<Piece>)> {
  trip.falls.map(fall => (trip.slopes[fall.pace], fall.cases.map(case => case.piece())))
}

test "a pile survives its safe slope, and falls at one percent more" {
  pile = pile_of([(:wardrobe, 20, 0)])
  expect story(roll(pile, [-46, 31])).is_empty()
  expect story(roll(pile, [-46, 60])) == [(32, [:wardrobe])]
}

test "only the weakest group falls, and the rest is delivered" {
  trip = roll(pile_of([(:sea_chest, 10, 0), (:top_hat_box, 25, 40), (:strongbox, 25, 85)]), [40])
  expect story(trip) == [(15, [:top_hat_box, :strongbox])]
  expect trip.tally() == Tally { loaded: 3, aboard: 1, spilled: 2 }
}

test "a case that loses its counterweight follows it at once, even over the uphill side" {
  // The strongbox's weight is 1 from the end of the valise and 10 up, so it takes 10%. Together
  // they take 15%.
  trip = roll(pile_of([(:valise, -20, 0), (:strongbox, 6, 30)]), [30])
  expect story(trip) == [(11, [:strongbox]), (11, [:valise])]
  expect trip.falls.map(fall => fall.footing.side) == [:front, :back]
}

test "each later fall is at its own place on the route" {
  // The wardrobe takes 46% uphill and 31% downhill. The valise, whose weight is 5 inside the deck's
  // end and 12 up, takes 41% downhill. The cage's is 16 inside the other end and 30 up, for 53%.
  trip = roll(pile_of([(:parrot, -5, 0), (:wardrobe, 30, 0), (:valise, 80, 0)]), [35, -60, 45])
  expect story(trip) == [(32, [:wardrobe]), (-54, [:parrot]), (42, [:valise])]

  // The ramps start at paces 14, 114 and 264.
  expect trip.falls.map(fall => fall.pace) == [46, 168, 306]
}

test "a pile that can't stand on the level falls before the cart moves" {
  trip = roll(pile_of([(:valise, -20, 0)]), [])
  expect trip.falls.map(fall => fall.pace) == [0]
}

test "every trip ends, with what the forecast said" (drops: List<Drop>, up: Slope, down: Slope) {
  pile = dropped(drops)
  trip = roll(pile, [up, down])
  limits = balance.limits(pile) else return
  is_safe = -limits.uphill <= min(0, min(up, down)) and max(0, max(up, down)) <= limits.downhill
  expect trip.falls.is_empty() == is_safe
  first = trip.falls.first() else return
  if first.pace == 0 { return }
  slope = trip.slopes[first.pace]
  if slope < 0 {
    expect (first.footing, slope) == (limits.back, -limits.uphill - 1)
  } else {
    expect (first.footing, slope) == (limits.front, limits.downhill + 1)
  }
}
