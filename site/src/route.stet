// The floor that the cart crosses. It's measured out in paces, and each pace has one slope.
import ./balance
import ./physics { Side }

const paces_before = 14
pub const paces_on_ramp = 16
const paces_between = 14
const paces_after = 22

pub type Slope = Int where -100 <= it <= 100

// `slope` is the ramp at its steepest.
pub data Ramp { name: Text, slope: Slope }

// The pace at which a ramp leaves the level. Its stretch of the route runs to the next one's start.
pub fn start_of(ramps: [Ramp], at: Size) -> Int {
  require at <= ramps.size

  paces_before + ramps[..at].sum(ramp => 2 * ramp.slope.abs() + paces_on_ramp + paces_between)
}

// The floor goes the same way as the ramp, and is no steeper.
pub spec fn Ramp.allows(self, slope: Int) -> Bool { min(0, @slope) <= slope <= max(0, @slope) }

pub spec fn is_gradual(paces: [Int]) -> Bool {
  paces.first() == 0
    and paces.last() == 0
    and (every at in 1..paces.size { -1 <= paces[at] - paces[at - 1] <= 1 })
}

// The ramp has its own stretch, which gets as steep as the ramp says and no steeper.
pub spec fn has_ramp(paces: [Int], ramps: [Ramp], at: Size) -> Bool {
  require at < ramps.size

  (ramp, from, to) = (ramps[at], start_of(ramps, at), start_of(ramps, at + 1))
  0 <= from <= from + ramp.slope.abs() < to <= paces.size
    and paces[from + ramp.slope.abs()] == ramp.slope
    and (every pace in from..to { ramp.allows(paces[pace]) })
}

// The floor is gradual, has each of the ramps in turn, and is level before and after them.
pub spec fn is_laid_out(paces: [Int], ramps: [Ramp]) -> Bool {
  is_gradual(paces)
    and (every at in 0..ramps.size { has_ramp(paces, ramps, at) })
    and (every pace, slope in paces {
      slope == 0 or start_of(ramps, 0) <= pace < start_of(ramps, ramps.size)
    })
}

// The floor curves into and out of each ramp by one percent a pace, so a pile meets every slope on
// the way, and its limit before anything steeper.
pub fn slopes(ramps: [Ramp]) -> List<Int> {
  claim is_laid_out(result, ramps)

  var paces = List.filled(paces_before, 0)
  for done, ramp in ramps {
    invariant paces.size == start_of(ramps, done) and is_gradual(paces)
    invariant every at in 0..done { has_ramp(paces, ramps, at) }

    paces += stretch(ramp)
  }

  paces + List.filled(paces_after, 0)
}

fn stretch(ramp: Ramp) -> List<Int> {
  claim result.size == 2 * ramp.slope.abs() + paces_on_ramp + paces_between
  claim is_gradual(result) and result[ramp.slope.abs()] == ramp.slope
  claim every slope in result { ramp.allows(slope) }

  curve = List.filled_by(ramp.slope.abs(), at => if ramp.slope < 0 { -at } else { at })
  curve
    + List.filled(paces_on_ramp, Int(ramp.slope))
    + curve.reversed()
    + List.filled(paces_between, 0)
}

// The furthest that the route leans a pile to this side.
pub fn steepest(ramps: [Ramp], side: Side) -> Int {
  claim result >= 0 and every ramp in ramps { physics.lean(side, ramp.slope) <= result }
  claim result == 0 or any ramp in ramps { physics.lean(side, ramp.slope) == result }

  max(0, ramps.map(ramp => balance.lean_to(side, ramp.slope)).max() else 0)
}
