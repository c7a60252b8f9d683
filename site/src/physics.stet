// What it means for a group to tip. These definitions are never run: they're the plain statement
// that the code in balance.stet is proved to match.
//
// A slope is in percent, so 20 is a drop of 20 cm in each meter. It's positive downhill, where the
// pile leans to the front, and negative uphill.
import ./pile { Pile, Placed }

pub type Side = back | front

// Adds up each case's turning effect about the point x on the bottom of the group's base. It's
// positive if the group would turn to the front.
pub spec fn torque(cases: [Placed], base: Placed, x: Int, slope: Int) -> Int {
  cases.sum(placed => {
    if not placed.is_in_group_of(base.piece()) { return 0 }
    placed.case.kg
      * (100 * (placed.x + placed.case.across - x) + slope * (placed.y + placed.case.up - base.y))
  })
}

pub spec fn tips(pile: Pile, base: Placed, side: Side, slope: Int) -> Bool {
  match side {
    :back => torque(pile.cases, base, base.foot.from, slope) < 0
    :front => torque(pile.cases, base, base.foot.to, slope) > 0
  }
}

pub spec fn stands(pile: Pile, slope: Int) -> Bool {
  every base in pile.cases {
    not tips(pile, base, :back, slope) and not tips(pile, base, :front, slope)
  }
}

pub spec fn weight(cases: [Placed], base: Placed) -> Int {
  cases.sum(placed => if placed.is_in_group_of(base.piece()) { placed.case.kg } else { 0 })
}

// The group's weight, times how far inside its foot's corner that sits.
pub spec fn reach(cases: [Placed], base: Placed, side: Side) -> Int {
  cases.sum(placed => {
    if not placed.is_in_group_of(base.piece()) { return 0 }
    x = placed.x + placed.case.across
    placed.case.kg * (if side == :front { base.foot.to - x } else { x - base.foot.from })
  })
}

// The group's weight, times how far above its foot that sits.
pub spec fn lift(cases: [Placed], base: Placed) -> Int {
  cases.sum(placed => {
    if not placed.is_in_group_of(base.piece()) { return 0 }
    placed.case.kg * (placed.y + placed.case.up - base.y)
  })
}

// No group tips to this side at a gentler lean than this one. The leans, `reach / lift`, are
// compared exactly, and not just to the nearest percent.
pub spec fn is_weakest(pile: Pile, base: Placed, side: Side) -> Bool {
  pile.cases.has(base)
    and (every other in pile.cases {
      reach(pile.cases, base, side) * lift(pile.cases, other)
        <= reach(pile.cases, other, side) * lift(pile.cases, base)
    })
}

spec fn lean(side: Side, slope: Int) -> Int {
  if side == :front { slope } else { -slope }
}

// The group tips at every lean past `safe_lean`, and at no other.
pub spec fn tips_past(pile: Pile, base: Placed, side: Side, safe_lean: Int) -> Bool {
  every slope: Int {
    tips(pile, base, side, slope) == (lean(side, slope) > safe_lean)
  }
}

// This is the weakest group, it tips at every lean past `safe_lean`, and up to there no group does.
pub spec fn sets_limit(pile: Pile, base: Placed, side: Side, safe_lean: Int) -> Bool {
  is_weakest(pile, base, side)
    and tips_past(pile, base, side, safe_lean)
    and (every slope: Int {
      every other in pile.cases {
        if tips(pile, other, side, slope) { lean(side, slope) > safe_lean }
      }
    })
}

proof fn torque_from_sums(cases: [Placed], base: Placed, slope: Int) {
  claim torque(cases, base, base.foot.from, slope)
    == slope * lift(cases, base) + 100 * reach(cases, base, :back)
  claim torque(cases, base, base.foot.to, slope)
    == slope * lift(cases, base) - 100 * reach(cases, base, :front)

  if cases.size > 0 { torque_from_sums(cases[..cases.size - 1], base, slope) }
}

proof fn tips_past_its_limit(pile: Pile, base: Placed, side: Side, slope: Int) {
  claim tips(pile, base, side, slope)
    == (lean(side, slope) * lift(pile.cases, base) > 100 * reach(pile.cases, base, side))

  torque_from_sums(pile.cases, base, slope)
}

pub proof fn weight_is_above_the_foot(pile: Pile, base: Placed) {
  require pile.cases.has(base)
  claim lift(pile.cases, base) > 0
}

// If a / b is at most c / d, a percentage that's over c / d is over a / b too.
proof fn fractions_chain(a: Int, b: Int, c: Int, d: Int, percent: Int) {
  require b > 0 and d > 0 and a * d <= c * b
  claim if percent * d > 100 * c { percent * b > 100 * a }
}

pub proof fn has_its_own_limit(pile: Pile, base: Placed, side: Side, safe_lean: Int) {
  spec (its_reach, its_lift) = (reach(pile.cases, base, side), lift(pile.cases, base))

  require safe_lean * its_lift <= 100 * its_reach < (safe_lean + 1) * its_lift

  claim tips_past(pile, base, side, safe_lean)

  prove every slope: Int {
    tips(pile, base, side, slope) == (lean(side, slope) > safe_lean)
  } by {
    tips_past_its_limit(pile, base, side, slope)
  }
}

pub proof fn weakest_sets_the_limit(pile: Pile, base: Placed, side: Side, safe_lean: Int) {
  spec (its_reach, its_lift) = (reach(pile.cases, base, side), lift(pile.cases, base))

  require is_weakest(pile, base, side)
  require safe_lean * its_lift <= 100 * its_reach < (safe_lean + 1) * its_lift

  claim sets_limit(pile, base, side, safe_lean)

  has_its_own_limit(pile, base, side, safe_lean)
  prove every slope: Int {
    every other in pile.cases {
      if tips(pile, other, side, slope) { lean(side, slope) > safe_lean }
    }
  } by {
    weight_is_above_the_foot(pile, base)
    fractions_chain(
      its_reach,
      its_lift,
      reach(pile.cases, other, side),
      lift(pile.cases, other),
      lean(side, slope),
    )
  }
}
