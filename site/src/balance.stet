// Works out how far a pile can lean, and which group goes first. It's all done in whole numbers, so
// no rounding decides which group is the weakest.
import ./physics { Side }
import ./pile { Pile, Placed }

// How one group resists tipping to one side, over the corner of its foot. The group's center of
// weight is `reach / kg` inside that corner, and `lift / kg` above it.
pub data Footing { base: Placed, side: Side, kg: Int, reach: Int, lift: Int }
  where kg > 0 and lift > 0

pub spec fn Footing.is_true_of(self, pile: Pile) -> Bool {
  pile.cases.has(@base)
    and @kg == physics.weight(pile.cases, @base)
    and @reach == physics.reach(pile.cases, @base, @side)
    and @lift == physics.lift(pile.cases, @base)
}

// How far a slope leans the pile to this side. It's negative if the pile leans the other way.
pub fn lean_to(side: Side, slope: Int) -> Int {
  if side == :front { slope } else { -slope }
}

pub fn low_side(slope: Int) -> Side {
  if slope < 0 { :back } else { :front }
}

pub fn corner(base: Placed, side: Side) -> Int {
  if side == :front { base.foot.to } else { base.foot.from }
}

pub fn footing(pile: Pile, base: Placed, side: Side) -> Footing {
  require pile.cases.has(base)
  claim result.base == base and result.side == side and result.is_true_of(pile)

  var kg = 0, reach = 0, lift = 0
  for placed in pile.cases {
    if not placed.is_in_group_of(base.piece()) { continue }
    kg += placed.case.kg
    reach += placed.case.kg * lean_to(side, corner(base, side) - placed.weight_x())
    lift += placed.case.kg * (placed.weight_y() - base.y)
  }

  Footing { base, side, kg, reach, lift }
}

// The steepest whole lean to this side that the group withstands. It's negative if the group would
// tip even on the level.
pub fn Footing.safe_lean(self) -> Int {
  claim result * @lift <= 100 * @reach < (result + 1) * @lift

  (100 * @reach).floor_div(@lift)
}

// How far a slope is past the group's exact limit, times `lift`.
fn Footing.excess(self, slope: Int) -> Int { lean_to(@side, slope) * @lift - 100 * @reach }

// The group that tips first as the pile leans to this side. Of two that are exactly as weak, it's
// the one that was loaded first, so a group goes before any part of itself.
pub fn weakest(pile: Pile, side: Side) -> Footing? {
  claim (result is none) == pile.cases.is_empty()
  claim if result is some(found) {
    found.side == side and found.is_true_of(pile) and physics.is_weakest(pile, found.base, side)
  }

  claim if result is some(found) { physics.wins_ties(pile, found.base, side) }

  var found = footing(pile, try pile.cases.first(), side)
  for at, base in pile.cases {
    invariant every other in pile.cases[..at] {
      found.reach * physics.lift(pile.cases, other)
        <= physics.reach(pile.cases, other, side) * found.lift
    }

    candidate = footing(pile, base, side)
    prove every other in pile.cases { physics.lift(pile.cases, other) > 0 } by {
      physics.weight_is_above_the_foot(pile, other)
    }

    if candidate.reach * found.lift < found.reach * candidate.lift { found = candidate }
  }

  found
}

// The weakest group on each side, and the steepest slopes that they let the pile take.
pub data Limits { back: Footing, front: Footing, uphill: Int, downhill: Int }

pub fn Limits.weakest(self, side: Side) -> read Footing {
  if side == :back { @back } else { @front }
}

pub fn Limits.safe_lean(self, side: Side) -> Int {
  if side == :back { @uphill } else { @downhill }
}

pub fn Limits.stands_level(self) -> Bool { @uphill >= 0 and @downhill >= 0 }

pub fn limits(pile: Pile) -> Limits? {
  claim (result is none) == pile.cases.is_empty()
  claim if result is some(found) {
    every slope: Int {
      physics.stands(pile, slope) == (-found.uphill <= slope <= found.downhill)
    }
  }

  claim if result is some(found) {
    found.back.side == :back
      and physics.sets_limit(pile, found.back.base, :back, found.uphill)
      and found.front.side == :front
      and physics.sets_limit(pile, found.front.base, :front, found.downhill)
  }

  claim if result is some(found) {
    found.back.is_true_of(pile)
      and physics.wins_ties(pile, found.back.base, :back)
      and found.front.is_true_of(pile)
      and physics.wins_ties(pile, found.front.base, :front)
  }

  back = try weakest(pile, :back)
  front = try weakest(pile, :front)
  (uphill, downhill) = (back.safe_lean(), front.safe_lean())
  proof physics.weakest_sets_the_limit(pile, back.base, :back, uphill)
  proof physics.weakest_sets_the_limit(pile, front.base, :front, downhill)
  Limits { back, front, uphill, downhill }
}

// The group that falls first at this slope, or none if the pile stands.
pub fn first_to_fall(pile: Pile, slope: Int) -> Footing? {
  claim (result is none) == physics.stands(pile, slope)
  claim if result is some(first) {
    first.is_true_of(pile) and physics.goes_first(pile, first.base, first.side, slope)
  }

  Limits { back, front, uphill, downhill } = try limits(pile)
  proof physics.two_groups_decide(pile, back.base, front.base, slope)
  match (slope < -uphill, slope > downhill) {
    (false, false) => none
    (true, false) => back
    (false, true) => front
    // A pile that has lost a counterweight can come apart both ways at once. The group that's
    // further past its limit goes first, or in a tie the one at the back.
    (true, true) => if front.excess(slope) * back.lift > back.excess(slope) * front.lift {
      front
    } else {
      back
    }
  }
}
