// What it means for a group to tip. These definitions are never run: they're the plain statement
// that the code in balance.stet is proved to match.
//
// A slope is in percent, so 20 is a drop of 20 cm in each meter. It's positive downhill, where the
// pile leans to the front, and negative uphill.
import ./pile { Pile, Placed }

pub type Side = back | front

// Adds up each case's turning effect about the point x on the bottom of the group's base. It's
// positive if the group would turn to the front.
pub spec fn torque(cases: [Placed], base: Placed, x: Int, slope: Int) -> Int {
  cases.sum(placed => {
    if not placed.is_in_group_of(base.piece()) { return 0 }
    placed.case.kg
      * (100 * (placed.x + placed.case.across - x) + slope * (placed.y + placed.case.up - base.y))
  })
}

pub spec fn tips(pile: Pile, base: Placed, side: Side, slope: Int) -> Bool {
  match side {
    :back => torque(pile.cases, base, base.foot.from, slope) < 0
    :front => torque(pile.cases, base, base.foot.to, slope) > 0
  }
}

pub spec fn stands(pile: Pile, slope: Int) -> Bool {
  every base in pile.cases {
    not tips(pile, base, :back, slope) and not tips(pile, base, :front, slope)
  }
}

pub spec fn weight(cases: [Placed], base: Placed) -> Int {
  cases.sum(placed => if placed.is_in_group_of(base.piece()) { placed.case.kg } else { 0 })
}

// The group's weight, times how far inside its foot's corner that sits.
pub spec fn reach(cases: [Placed], base: Placed, side: Side) -> Int {
  cases.sum(placed => {
    if not placed.is_in_group_of(base.piece()) { return 0 }
    x = placed.x + placed.case.across
    placed.case.kg * (if side == :front { base.foot.to - x } else { x - base.foot.from })
  })
}

// The group's weight, times how far above its foot that sits.
pub spec fn lift(cases: [Placed], base: Placed) -> Int {
  cases.sum(placed => {
    if not placed.is_in_group_of(base.piece()) { return 0 }
    placed.case.kg * (placed.y + placed.case.up - base.y)
  })
}

// No group tips to this side at a gentler lean than this one. The leans, `reach / lift`, are
// compared exactly, and not just to the nearest percent.
pub spec fn is_weakest(pile: Pile, base: Placed, side: Side) -> Bool {
  pile.cases.has(base)
    and (every other in pile.cases {
      reach(pile.cases, base, side) * lift(pile.cases, other)
        <= reach(pile.cases, other, side) * lift(pile.cases, base)
    })
}

pub spec fn lean(side: Side, slope: Int) -> Int {
  if side == :front { slope } else { -slope }
}

// Every group that was set down before this one is stronger on this side.
pub spec fn wins_ties(pile: Pile, base: Placed, side: Side) -> Bool {
  every at, case in pile.cases {
    if case == base {
      every earlier in pile.cases[..at] {
        reach(pile.cases, base, side) * lift(pile.cases, earlier)
          < reach(pile.cases, earlier, side) * lift(pile.cases, base)
      }
    }
  }
}

// How many percent a slope is past the group's exact limit, times its `lift`.
spec fn excess(cases: [Placed], base: Placed, side: Side, slope: Int) -> Int {
  lean(side, slope) * lift(cases, base) - 100 * reach(cases, base, side)
}

// The slope is further past one group's limit in front than it is past the other's at the back.
spec fn is_worse_in_front(cases: [Placed], front: Placed, back: Placed, slope: Int) -> Bool {
  excess(cases, front, :front, slope) * lift(cases, back)
    > excess(cases, back, :back, slope) * lift(cases, front)
}

// Of all the groups that can't take this slope, this is the one that goes.
pub spec fn goes_first(pile: Pile, base: Placed, side: Side, slope: Int) -> Bool {
  opaque

  tips(pile, base, side, slope)
    and is_weakest(pile, base, side)
    and wins_ties(pile, base, side)
    and (every other in pile.cases {
      match side {
        :back => not is_worse_in_front(pile.cases, other, base, slope)
        :front => is_worse_in_front(pile.cases, base, other, slope)
      }
    })
}

// The group tips at every lean past `safe_lean`, and at no other.
pub spec fn tips_past(pile: Pile, base: Placed, side: Side, safe_lean: Int) -> Bool {
  every slope: Int {
    tips(pile, base, side, slope) == (lean(side, slope) > safe_lean)
  }
}

// This is the weakest group, it tips at every lean past `safe_lean`, and up to there no group does.
pub spec fn sets_limit(pile: Pile, base: Placed, side: Side, safe_lean: Int) -> Bool {
  is_weakest(pile, base, side)
    and tips_past(pile, base, side, safe_lean)
    and (every slope: Int {
      every other in pile.cases {
        if tips(pile, other, side, slope) { lean(side, slope) > safe_lean }
      }
    })
}

proof fn torque_from_sums(cases: [Placed], base: Placed, slope: Int) {
  claim torque(cases, base, base.foot.from, slope)
    == slope * lift(cases, base) + 100 * reach(cases, base, :back)
  claim torque(cases, base, base.foot.to, slope)
    == slope * lift(cases, base) - 100 * reach(cases, base, :front)

  if cases.size > 0 { torque_from_sums(cases[..cases.size - 1], base, slope) }
}

proof fn tips_past_its_limit(pile: Pile, base: Placed, side: Side, slope: Int) {
  claim tips(pile, base, side, slope)
    == (lean(side, slope) * lift(pile.cases, base) > 100 * reach(pile.cases, base, side))

  torque_from_sums(pile.cases, base, slope)
}

pub proof fn weight_is_above_the_foot(pile: Pile, base: Placed) {
  require pile.cases.has(base)
  claim lift(pile.cases, base) > 0
}

// If a / b is at most c / d, a percentage that's over c / d is over a / b too.
proof fn fractions_chain(a: Int, b: Int, c: Int, d: Int, percent: Int) {
  require b > 0 and d > 0 and a * d <= c * b
  claim if percent * d > 100 * c { percent * b > 100 * a }
}

pub proof fn has_its_own_limit(pile: Pile, base: Placed, side: Side, safe_lean: Int) {
  spec (its_reach, its_lift) = (reach(pile.cases, base, side), lift(pile.cases, base))

  require safe_lean * its_lift <= 100 * its_reach < (safe_lean + 1) * its_lift

  claim tips_past(pile, base, side, safe_lean)

  prove every slope: Int {
    tips(pile, base, side, slope) == (lean(side, slope) > safe_lean)
  } by {
    tips_past_its_limit(pile, base, side, slope)
  }
}

pub proof fn weakest_sets_the_limit(pile: Pile, base: Placed, side: Side, safe_lean: Int) {
  spec (its_reach, its_lift) = (reach(pile.cases, base, side), lift(pile.cases, base))

  require is_weakest(pile, base, side)
  require safe_lean * its_lift <= 100 * its_reach < (safe_lean + 1) * its_lift

  claim sets_limit(pile, base, side, safe_lean)

  has_its_own_limit(pile, base, side, safe_lean)
  prove every slope: Int {
    every other in pile.cases {
      if tips(pile, other, side, slope) { lean(side, slope) > safe_lean }
    }
  } by {
    weight_is_above_the_foot(pile, base)
    fractions_chain(
      its_reach,
      its_lift,
      reach(pile.cases, other, side),
      lift(pile.cases, other),
      lean(side, slope),
    )
  }
}

// The weakest group on a side is the furthest past its limit there, whatever the slope.
proof fn weakest_is_worst(pile: Pile, base: Placed, side: Side, other: Placed, slope: Int) {
  require is_weakest(pile, base, side) and pile.cases.has(other)
  claim excess(pile.cases, other, side, slope) * lift(pile.cases, base)
    <= excess(pile.cases, base, side, slope) * lift(pile.cases, other)
}

// If a / b is at most c / d, that's at most whatever c / d is at most, and below whatever it's
// below.
proof fn order_chains(a: Int, b: Int, c: Int, d: Int, e: Int, f: Int) {
  require b > 0 and d > 0 and f > 0 and a * d <= c * b
  claim if c * f <= e * d { a * f <= e * b }
  claim if c * f < e * d { a * f < e * b }
}

// To find the group that's furthest past its limit, it's enough to compare each side's weakest.
pub proof fn two_groups_decide(pile: Pile, back: Placed, front: Placed, slope: Int) {
  spec cases = pile.cases
  spec is_worse = is_worse_in_front(cases, front, back, slope)
  spec (back_excess, back_lift) = (excess(cases, back, :back, slope), lift(cases, back))
  spec (front_excess, front_lift) = (excess(cases, front, :front, slope), lift(cases, front))

  require is_weakest(pile, back, :back) and wins_ties(pile, back, :back)
  require is_weakest(pile, front, :front) and wins_ties(pile, front, :front)

  claim if tips(pile, back, :back, slope) and not (tips(pile, front, :front, slope) and is_worse) {
    goes_first(pile, back, :back, slope)
  }

  claim if tips(pile, front, :front, slope) and (is_worse or not tips(pile, back, :back, slope)) {
    goes_first(pile, front, :front, slope)
  }

  weight_is_above_the_foot(pile, back)
  weight_is_above_the_foot(pile, front)
  tips_past_its_limit(pile, back, :back, slope)
  tips_past_its_limit(pile, front, :front, slope)
  prove if back_excess > 0 and front_excess <= 0 { not is_worse }
  prove if front_excess > 0 and back_excess <= 0 { is_worse }
  prove every other in cases {
    (not is_worse or is_worse_in_front(cases, front, other, slope))
      and (is_worse or not is_worse_in_front(cases, other, back, slope))
  } by {
    // On either side, the other group is no further past its limit than that side's weakest is.
    weight_is_above_the_foot(pile, other)
    weakest_is_worst(pile, back, :back, other, slope)
    weakest_is_worst(pile, front, :front, other, slope)
    spec its_lift = lift(cases, other)
    spec (behind, ahead) = (excess(cases, other, :back, slope), excess(cases, other, :front, slope))
    order_chains(behind, its_lift, back_excess, back_lift, front_excess, front_lift)
    order_chains(ahead, its_lift, front_excess, front_lift, back_excess, back_lift)
  }
}

// `goes_first` leaves no choice, so two groups can never both be the one to go.
pub proof fn only_one_goes_first(
  pile: Pile,
  one: (Placed, Side),
  other: (Placed, Side),
  slope: Int,
) {
  require goes_first(pile, one.0, one.1, slope) and goes_first(pile, other.0, other.1, slope)
  claim one == other
}

// A pile that takes two slopes takes every slope between them.
pub proof fn stands_between(pile: Pile, from: Int, to: Int, slope: Int) {
  require stands(pile, from) and stands(pile, to) and min(from, to) <= slope <= max(from, to)
  claim stands(pile, slope)

  prove every base in pile.cases {
    every side: Side { not tips(pile, base, side, slope) }
  } by {
    weight_is_above_the_foot(pile, base)
    tips_past_its_limit(pile, base, side, from)
    tips_past_its_limit(pile, base, side, to)
    tips_past_its_limit(pile, base, side, slope)
  }
}
