// Why no case is lost or doubled as a group leaves the cart.
part of ride

proof fn splits_the_pile(fall: Fall, trip: Trip) {
  require trip.falls.last() == fall
  claim is_permutation(
    cases_of(trip.aboard.cases) + cases_of(fall.cases),
    cases_of(fall.pile.cases),
  )

  prove fall.is_due(trip.slopes) and fall.leaves(trip.aboard)
  prove is_permutation(trip.aboard.cases + fall.cases, fall.pile.cases)

  permutation_map(trip.aboard.cases + fall.cases, fall.pile.cases, it => it.case)
}

proof fn moves_across(
  on: [Case],
  staying: [Case],
  going: [Case],
  gone: [Case],
  off: [Case],
  all: [Case],
) {
  require is_permutation(on + off, all)
    and is_permutation(staying + going, on)
    and is_permutation(gone, going)
  claim is_permutation(staying + (off + gone), all)
}
