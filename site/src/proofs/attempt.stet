// Why no case is ever in two places.
part of attempt

// A case that was loaded is either still aboard or spilled, and never both.
proof fn arrives_or_spills(trip: Trip, piece: Piece) {
  spec fallen = trip.falls.flat_map(fall => fall.cases)

  claim trip.loaded.has(piece) == (trip.aboard.has(piece) or has_spilled(trip, piece))
  claim not (trip.aboard.has(piece) and has_spilled(trip, piece))

  permutation_distinct(trip.aboard.cases + fallen, trip.loaded.cases, case => case.piece())
}

proof fn only_one_took_it(trips: [Trip], piece: Piece) {
  require trips.count(trip => trip.loaded.has(piece)) <= 1
  claim every one in trips {
    every other in trips {
      if one.loaded.has(piece) and other.loaded.has(piece) { one == other }
    }
  }

  if trips.size > 0 { only_one_took_it(trips[..trips.size - 1], piece) }
}
