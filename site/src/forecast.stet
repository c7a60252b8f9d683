// What will happen to a pile on a job's route, worked out before it rolls.
import ./balance { Footing, Limits }
import ./jobs { Job }
import ./luggage { Piece }
import ./pile { Pile }
import ./score

pub type Forecast =
  | empty
  | topples(footing: Footing)
  | spills(footing: Footing, ramp: Text, slope: Int)
  | arrives(tightest: Footing, spare: Int)

pub fn of(pile: Pile, job: Job) -> Forecast {
  limits = balance.limits(pile) else return :empty
  if balance.first_to_fall(pile, 0) is some(footing) { return :topples(footing) }
  for ramp in job.ramps {
    if ramp.slope < -limits.uphill { return :spills(limits.back, ramp.name, -limits.uphill - 1) }
    if ramp.slope > limits.downhill { return :spills(limits.front, ramp.name, limits.downhill + 1) }
  }

  :arrives(limits.weakest(score.tighter_side(limits, job)), score.spare(limits, job))
}

// The group that the forecast is about.
pub fn Forecast.footing(self) -> Footing? {
  match self {
    :empty => none
    :topples(footing) | :spills(footing, _, _) | :arrives(footing, _) => footing
  }
}

// One case together with all that it carries.
pub data Group { key base: Piece, size: Int, limits: Limits }

// They're listed from the top of the pile down.
pub fn groups(pile: Pile) -> List<Group> {
  pile.cases.sorted_by(it => (-it.y, it.x)).map(base => {
    (back, front) = (balance.footing(pile, base, :back), balance.footing(pile, base, :front))
    limits = Limits { back, front, uphill: back.safe_lean(), downhill: front.safe_lean() }
    Group { base: base.piece(), size: pile.group_of(base.piece()).size, limits }
  })
}
