fn measurements(case: Case) -> (Int, Int, Int, Int) {
  (case.width, case.height, case.across, case.up)
}

test "the weight goes round with the case" {
  // It starts low on the left, and a clockwise turn takes that corner to the top left.
  trunk = Case(:steamer_trunk)
  expect measurements(trunk) == (90, 50, 28, 17)
  expect measurements(trunk.turned()) == (50, 90, 17, 62)
  expect measurements(trunk.turned().turned()) == (90, 50, 62, 33)
  expect measurements(trunk.flipped()) == (90, 50, 62, 17)
}

test "a case's pose says where any run of turns and flips has left it" (
  piece: Piece,
  flips: List<Bool>,
) {
  var case = Case(piece)
  for is_flip in flips {
    case = if is_flip { case.flipped() } else { case.turned() }
  }

  expect Case.posed(piece, case.turns, case.is_flipped) == case
}
