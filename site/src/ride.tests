import ./helpers { Drop, dropped, pile_of }
import ./jobs
import ./route { Ramp }

test "the frame rate doesn't change what falls, and every case is always somewhere" (
  drops: List<Drop>,
  rate: u8,
) {
  (pile, slopes) = (dropped(drops), route.slopes(jobs.milliner.ramps))
  var ride = Ride(pile, slopes), plain = Trip(pile, slopes)
  while not ride.is_over() {
    ride.advance(1.0 / F64(1 + Int(rate) % 12))
    expect ride.pile().cases.size + ride.tumbles.size == pile.cases.size
  }

  plain.finish()
  expect ride.trip == plain and not ride.is_spilling()
}

test "the second group doesn't start to go until the first has landed" {
  pile = pile_of([(:valise, -20, 0), (:strongbox, 6, 30)])
  var ride = Ride(pile, route.slopes([Ramp { name: "Ramp", slope: 30 }]))
  while ride.trip.falls.size < 2 { ride.advance(0.02) }
  [strongbox] = ride.tumbles else panic("just one case should have left the cart")
  expect strongbox.case.piece == :strongbox
    and strongbox.stance(ride.now).at.y.is_near(strongbox.to.at.y, 0.001)

  // It went over the front, and the cart has waited where the slope is 11%.
  expect strongbox.to.at.x > ride.stance().at.x + 50.0
  expect ride.stance().degrees == floor.degrees_of(11)
}

test "the cart is never drawn rolling back, or ahead of where the trip has got to" {
  var ride = Ride(pile_of([(:wardrobe, 20, 0)]), route.slopes([Ramp { name: "Ramp", slope: 40 }]))
  while not ride.is_over() {
    before = ride.paces()
    ride.advance(0.02)
    expect before <= ride.paces() <= F64(ride.trip.pace)
  }
}

test "a group that tips backward lands behind the cart" {
  var ride = Ride(pile_of([(:valise, -20, 0)]), route.slopes([]))
  ride.finish()
  expect ride.tumbles.map(it => it.to.at.x < -50.0) == [true]
}
