// Why no case is lost or doubled as a group leaves the cart.
part of ride

proof fn splits_the_pile(fall: Fall, trip: Trip) {
  require trip.falls.last() == fall
  claim is_permutation(
    cases_of(trip.aboard.cases) + cases_of(fall.cases),
    cases_of(fall.pile.cases),
  )

  prove is_permutation(trip.aboard.cases + fall.cases, fall.pile.cases)
}
