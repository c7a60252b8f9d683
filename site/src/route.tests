test "a ramp steepens, holds and eases off" {
  paces = slopes([Ramp { name: "Up", slope: -3 }])
  expect paces.filter(slope => slope != 0) == [-1, -2] + List.filled(16, -3) + [-2, -1]
}

test "any route starts and ends level, changes gently, and is as steep as it says" (
  ramps: List<Ramp>,
) {
  paces = slopes(ramps)
  expect paces.first() == 0 and paces.last() == 0
  for at in 1..paces.size { expect (paces[at] - paces[at - 1]).abs() <= 1 }
  expect paces.min() == -steepest(ramps, :back) and paces.max() == steepest(ramps, :front)
}

test "each ramp starts where the one before has ended, even if that one is level" {
  ramps = [-3, 0, 5].map(slope => Ramp { name: "Ramp", slope: Slope(slope) })
  expect List.filled_by(3, at => start_of(ramps, at)) == [14, 50, 80]
  expect slopes(ramps)[79..83] == [0, 0, 1, 2]
}
