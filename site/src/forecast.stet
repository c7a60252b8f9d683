// What will happen to a pile on a job's route, worked out before it rolls.
import ./balance { Footing, Limits }
import ./jobs { Job }
import ./luggage { Piece }
import ./physics
import ./pile { Pile, Placed }
import ./score

pub type Forecast =
  | empty
  | topples(footing: Footing)
  | spills(footing: Footing, ramp: Text, slope: Int)
  | arrives(tightest: Footing, spare: Int)

pub fn of(pile: Pile, job: Job) -> Forecast {
  limits = balance.limits(pile) else return :empty
  if balance.first_to_fall(pile, 0) is some(footing) { return :topples(footing) }
  for ramp in job.ramps {
    if ramp.slope < -limits.uphill { return :spills(limits.back, ramp.name, -limits.uphill - 1) }
    if ramp.slope > limits.downhill { return :spills(limits.front, ramp.name, limits.downhill + 1) }
  }

  :arrives(limits.weakest(score.tighter_side(limits, job)), score.spare(limits, job))
}

// The group that the forecast is about.
pub fn Forecast.footing(self) -> Footing? {
  match self {
    :empty => none
    :topples(footing) | :spills(footing, _, _) | :arrives(footing, _) => footing
  }
}

// One case together with all that it carries.
pub data Group { key base: Piece, size: Int, limits: Limits }

// Both sides are about this one group, which tips just where its own limits say.
spec fn Group.is_true_of(self, pile: Pile) -> Bool {
  (back, front) = (@limits.back, @limits.front)
  (back.side, front.side) == (:back, :front)
    and back.is_true_of(pile)
    and front.is_true_of(pile)
    and front.base == back.base
    and @base == back.base.piece()
    and @size == pile.cases.count(case => case.is_in_group_of(@base))
    and physics.tips_past(pile, back.base, :back, @limits.uphill)
    and physics.tips_past(pile, front.base, :front, @limits.downhill)
}

// They're listed from the top of the pile down.
pub fn groups(pile: Pile) -> List<Group> {
  claim is_permutation(result.map(group => group.limits.back.base), pile.cases)
  claim every group in result { group.is_true_of(pile) }
  claim every at in 1..result.size {
    result[at - 1].limits.back.base.y >= result[at].limits.back.base.y
  }

  pile.cases.sorted_by(it => (-it.y, it.x)).map(base => group_on(pile, base))
}

fn group_on(pile: Pile, base: Placed) -> Group {
  require pile.cases.has(base)
  claim result.limits.back.base == base and result.is_true_of(pile)

  (back, front) = (balance.footing(pile, base, :back), balance.footing(pile, base, :front))
  limits = Limits { back, front, uphill: back.safe_lean(), downhill: front.safe_lean() }
  proof physics.has_its_own_limit(pile, base, :back, limits.uphill)
  proof physics.has_its_own_limit(pile, base, :front, limits.downhill)
  Group { base: base.piece(), size: pile.group_of(base.piece()).size, limits }
}
