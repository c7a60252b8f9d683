// What will happen to a pile on a job's route, worked out before it rolls.
import ./balance { Footing, Limits }
import ./jobs { Job }
import ./luggage { Piece }
import ./physics { Side }
import ./pile { Pile, Placed }
import ./route { Ramp }
import ./score
import ./trip { Trip }

part proofs/forecast

pub type Forecast =
  | empty
  | topples(footing: Footing)
  | spills(footing: Footing, ramp: Text, slope: Int)
  | arrives(tightest: Footing, spare: Int)

// This is the group that goes at this slope, with its true measurements.
spec fn goes_at(pile: Pile, footing: Footing, slope: Int) -> Bool {
  footing.is_true_of(pile) and physics.goes_first(pile, footing.base, footing.side, slope)
}

spec fn takes_ramps(pile: Pile, ramps: [Ramp]) -> Bool {
  physics.stands(pile, 0) and (every ramp in ramps { physics.stands(pile, ramp.slope) })
}

// This is the first ramp that's too steep, and the gentlest slope on it that the pile can't take.
spec fn gives_way(pile: Pile, ramps: [Ramp], at: Size, slope: Int) -> Bool {
  at < ramps.size
    and takes_ramps(pile, ramps[..at])
    and ramps[at].allows(slope)
    and not physics.stands(pile, slope)
    and physics.stands(pile, if slope < 0 { slope + 1 } else { slope - 1 })
}

// With one percent more than it has to spare, the route would tip this group, which is the weakest.
spec fn is_tightest(pile: Pile, job: Job, footing: Footing, spare: Int) -> Bool {
  footing.is_true_of(pile)
    and physics.sets_limit(
      pile,
      footing.base,
      footing.side,
      route.steepest(job.ramps, footing.side) + spare,
    )
}

spec fn Forecast.is_true_of(self, pile: Pile, job: Job) -> Bool {
  match self {
    :empty => pile.cases.is_empty()
    :topples(footing) => goes_at(pile, footing, 0)
    :spills(footing, name, slope) => goes_at(pile, footing, slope)
      and (any at, ramp in job.ramps {
        ramp.name == name and gives_way(pile, job.ramps, at, slope)
      })
    :arrives(tightest, spare) => takes_ramps(pile, job.ramps)
      and spare >= 0
      and score.has_spare(pile, job, spare)
      and is_tightest(pile, job, tightest, spare)
  }
}

pub fn of(pile: Pile, job: Job) -> Forecast {
  claim result.is_true_of(pile, job)

  limits = balance.limits(pile) else return :empty
  if balance.first_to_fall(pile, 0) is some(footing) { return :topples(footing) }
  proof physics.two_groups_decide(pile, limits.back.base, limits.front.base, -limits.uphill - 1)
  proof physics.two_groups_decide(pile, limits.back.base, limits.front.base, limits.downhill + 1)
  for ramp in job.ramps {
    if ramp.slope < -limits.uphill { return :spills(limits.back, ramp.name, -limits.uphill - 1) }
    if ramp.slope > limits.downhill { return :spills(limits.front, ramp.name, limits.downhill + 1) }
  }

  :arrives(limits.weakest(score.tighter_side(limits, job)), score.spare(limits, job))
}

// The group that the forecast is about.
pub fn Forecast.footing(self) -> Footing? {
  match self {
    :empty => none
    :topples(footing) | :spills(footing, _, _) | :arrives(footing, _) => footing
  }
}

// How far a group's weight is past a corner of its foot, rounded up.
pub data Overreach { side: Side, centimeters: Int }

// One case together with all that it carries. Only one that can't stand on the level overreaches.
pub data Group { key base: Piece, size: Int, limits: Limits, overreach: Overreach? }

spec fn overreaches_by(pile: Pile, base: Placed, overreach: Overreach?) -> Bool {
  match overreach {
    none => not physics.tips(pile, base, :back, 0) and not physics.tips(pile, base, :front, 0)
    some(it) => {
      (kg, past) = (physics.weight(pile.cases, base), -physics.reach(pile.cases, base, it.side))
      physics.tips(pile, base, it.side, 0)
        and (it.centimeters - 1) * kg < past <= it.centimeters * kg
    }
  }
}

// Both sides are about this one group, which tips just where its own limits say.
spec fn Group.is_true_of(self, pile: Pile) -> Bool {
  (back, front) = (@limits.back, @limits.front)
  (back.side, front.side) == (:back, :front)
    and back.is_true_of(pile)
    and front.is_true_of(pile)
    and front.base == back.base
    and @base == back.base.piece()
    and @size == pile.cases.count(case => case.is_in_group_of(@base))
    and physics.tips_past(pile, back.base, :back, @limits.uphill)
    and physics.tips_past(pile, front.base, :front, @limits.downhill)
    and overreaches_by(pile, back.base, @overreach)
}

// They're listed from the top of the pile down.
pub fn groups(pile: Pile) -> List<Group> {
  claim is_permutation(result.map(group => group.limits.back.base), pile.cases)
  claim every group in result { group.is_true_of(pile) }
  claim every at in 1..result.size {
    result[at - 1].limits.back.base.y >= result[at].limits.back.base.y
  }

  top_down = pile.cases.sorted_by(it => (-it.y, it.x))
  rows = top_down.map(base => group_on(pile, base))
  prove rows.map(group => group.limits.back.base) == top_down
  rows
}

fn group_on(pile: Pile, base: Placed) -> Group {
  require pile.cases.has(base)
  claim result.limits.back.base == base and result.is_true_of(pile)

  (back, front) = (balance.footing(pile, base, :back), balance.footing(pile, base, :front))
  limits = Limits { back, front, uphill: back.safe_lean(), downhill: front.safe_lean() }
  proof physics.has_its_own_limit(pile, base, :back, limits.uphill)
  proof physics.has_its_own_limit(pile, base, :front, limits.downhill)
  overreach = if back.reach < 0 { overreach_of(back) } else { overreach_of(front) }
  Group { base: base.piece(), size: pile.group_of(base.piece()).size, limits, overreach }
}

fn overreach_of(footing: Footing) -> Overreach? {
  if footing.reach >= 0 { return none }
  Overreach { side: footing.side, centimeters: (-footing.reach).ceil_div(footing.kg) }
}
