// The floor that the cart crosses. It's measured out in paces, and each pace has one slope.
import ./balance
import ./physics { Side }

const paces_before = 14
pub const paces_on_ramp = 16
const paces_between = 14
const paces_after = 22

pub type Slope = Int where -100 <= it <= 100

// `slope` is the ramp at its steepest.
pub data Ramp { name: Text, slope: Slope }

// The floor curves into and out of each ramp by one percent a pace, so a pile meets every slope on
// the way, and its limit before anything steeper.
pub fn slopes(ramps: [Ramp]) -> List<Int> {
  var paces = List.filled(paces_before, 0)
  for ramp in ramps {
    curve = List.filled_by(ramp.slope.abs(), at => if ramp.slope < 0 { -at } else { at })
    paces += curve
      + List.filled(paces_on_ramp, Int(ramp.slope))
      + curve.reversed()
      + List.filled(paces_between, 0)
  }

  paces + List.filled(paces_after, 0)
}

// The furthest that the route leans a pile to this side.
pub fn steepest(ramps: [Ramp], side: Side) -> Int {
  max(0, ramps.map(ramp => balance.lean_to(side, ramp.slope)).max() else 0)
}

// The pace at which each ramp leaves the level.
pub fn ramp_starts(paces: [Int]) -> List<Int> {
  var starts = List<Int>()
  for at in 1..paces.size {
    if paces[at - 1] == 0 and paces[at] != 0 { starts.push(at - 1) }
  }

  starts
}
