// How a spilled case flies to the floor. This is only for show: the trip has already said what
// falls.
import ./cart
import ./floor { Floor, Point, Stance, between }
import ./luggage { Case }
import ./trip { Fall }

const flight_seconds = 0.6
const bounce_seconds = 0.25
pub const seconds = flight_seconds + bounce_seconds

// The stances are those of the case's middle.
pub data Tumble { case: Case, from: Stance, to: Stance, started: F64 }

// Lets go of a group that has tipped this many degrees. The higher a case was, the further it's
// thrown.
pub fn scatter(fall: Fall, tipped: F64, ground: Floor, now: F64) -> List<Tumble> {
  claim is_permutation(result.map(tumble => tumble.case), fall.cases.map(placed => placed.case))

  rig = ground.stance(F64(fall.pace))
  way = cart.turn_of(fall.footing, 1.0)
  var tumbles = List<Tumble>(), thrown = 58.0
  lowest_first = fall.cases.sorted_by(it => it.y)
  for done, placed in lowest_first {
    invariant tumbles.map(it => it.case) == lowest_first[..done].map(it => it.case)

    middle = cart.tipped(cart.middle_of(placed), fall.footing, tipped)
    from = Stance {
      at: middle.rotated(rig.degrees).plus(rig.at),
      degrees: rig.degrees + way * tipped,
    }

    // It lands on its longer side, on the near edge of the carpet.
    (long, short) = (
      F64(max(placed.case.width, placed.case.height)),
      F64(min(placed.case.width, placed.case.height)),
    )
    turn = if placed.case.width > placed.case.height { 180.0 } else { 90.0 }
    thrown = max(thrown + long * 0.5, way * (from.at.x - rig.at.x))
    under = ground.stance_under(rig.at.x + way * thrown)
    at = Point { x: 0.0, y: 12.0 - short / 2.0 }.rotated(under.degrees).plus(under.at)
    tumbles.push(Tumble {
      case: placed.case,
      from,
      to: Stance { at, degrees: under.degrees + way * turn },
      started: now,
    })

    thrown += long * 0.5
  }

  proof permutation_map(lowest_first, fall.cases, it => it.case)
  tumbles
}

pub fn Tumble.lands_at(self) -> F64 { @started + flight_seconds }

pub fn Tumble.stance(self, now: F64) -> Stance {
  flown = ((now - @started) / flight_seconds).clamp(0.0, 1.0)
  bounced = ((now - @lands_at()) / bounce_seconds).clamp(0.0, 1.0)
  y = between(@from.at.y, @to.at.y, flown * flown) - 24.0 * bounced * (1.0 - bounced)
  Stance {
    at: Point { x: between(@from.at.x, @to.at.x, flown), y },
    degrees: between(@from.degrees, @to.degrees, flown),
  }
}
