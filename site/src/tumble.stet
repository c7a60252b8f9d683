// How a spilled case flies to the floor. This is only for show: the trip has already said what
// falls.
import ./cart
import ./floor { Floor, Point, Stance, between }
import ./frame { Glance }
import ./luggage { Case }
import ./physics { Side }
import ./pile { Span }
import ./trip { Fall }

const flight_seconds = 0.6
const bounce_seconds = 0.25
pub const seconds = flight_seconds + bounce_seconds

// Where the floor bends most, the tops of two trunks lean 5 cm toward each other.
const gap = 6

// The stances are those of the case's middle. `berth` is the stretch of floor that's kept for it,
// in centimeters across the picture.
pub data Tumble { case: Case, from: Stance, to: Stance, berth: Span, started: F64 }

// Each case has a stretch of floor to itself, which is longer than the case.
pub spec fn lie_apart(tumbles: [Tumble]) -> Bool {
  every at, it in tumbles {
    it.berth.to - it.berth.from > max(it.case.width, it.case.height)
      and (every other in tumbles[..at] {
        other.berth.to <= it.berth.from or it.berth.to <= other.berth.from
      })
  }
}

// Scatters a group that has tipped this many degrees. The higher a case was, the further it's
// thrown, and it clears any that are in its way from `earlier` falls.
pub fn scatter(
  fall: Fall,
  tipped: F64,
  ground: Floor,
  earlier: [Tumble],
  now: F64,
) -> List<Tumble> {
  proved require lie_apart(earlier)

  claim is_permutation(result.map(tumble => tumble.case), fall.cases.map(placed => placed.case))
  claim lie_apart(earlier + result)

  rig = ground.stance(F64(fall.pace))
  way = cart.turn_of(fall.footing, 1.0)
  var tumbles = List<Tumble>(), thrown = 58.0
  lowest_first = fall.cases.sorted_by(it => it.y)
  for done, placed in lowest_first {
    invariant tumbles.map(it => it.case) == lowest_first[..done].map(it => it.case)
    invariant lie_apart(earlier + tumbles)

    middle = cart.tipped(cart.middle_of(placed), fall.footing, tipped)
    from = Stance {
      at: middle.rotated(rig.degrees).plus(rig.at),
      degrees: rig.degrees + way * tipped,
    }

    // It lands on its longer side, on the near edge of the carpet.
    long = max(placed.case.width, placed.case.height)
    short = F64(min(placed.case.width, placed.case.height))
    turn = if placed.case.width > placed.case.height { 180.0 } else { 90.0 }
    aim = rig.at.x + way * max(thrown + F64(long) / 2.0, way * (from.at.x - rig.at.x))
    berth = free_berth(earlier + copy tumbles, aim, long + gap, fall.footing.side)
    x = F64(berth.from + berth.to) / 2.0
    under = ground.stance_under(x)
    at = Point { x: 0.0, y: 12.0 - short / 2.0 }.rotated(under.degrees).plus(under.at)
    tumbles.push(Tumble {
      case: placed.case,
      from,
      to: Stance { at, degrees: under.degrees + way * turn },
      berth,
      started: now,
    })

    thrown = way * (x - rig.at.x) + F64(long) / 2.0
  }

  proof permutation_map(lowest_first, fall.cases, it => it.case)
  tumbles
}

// The stretch of floor that has its middle at `aim`, or else the first free one to that side of it.
fn free_berth(taken: [Tumble], aim: F64, length: Int, side: Side) -> Span {
  claim result.to - result.from == length
  claim every it in taken { not it.berth.overlaps(result) }

  var from = (aim - F64(length) / 2.0).round().to_int() else panic("a case is aimed at the floor")
  loop {
    berth = Span { from, to: from + length }
    other = taken.first_where(it => it.berth.overlaps(berth)) else return berth
    from = if side == :front { other.berth.to } else { other.berth.from - length }
  }
}

pub fn Tumble.lands_at(self) -> F64 { @started + flight_seconds }

pub fn Tumble.stance(self, now: F64) -> Stance {
  flown = ((now - @started) / flight_seconds).clamp(0.0, 1.0)
  bounced = ((now - @lands_at()) / bounce_seconds).clamp(0.0, 1.0)
  y = between(@from.at.y, @to.at.y, flown * flown) - 24.0 * bounced * (1.0 - bounced)
  Stance {
    at: Point { x: between(@from.at.x, @to.at.x, flown), y },
    degrees: between(@from.degrees, @to.degrees, flown),
  }
}

// The camera takes in the place while the case flies there. It stays for half a second, and then
// takes a second to go back to the cart.
pub fn Tumble.glance(self, now: F64) -> Glance {
  Glance {
    at: @to.at,
    radius: F64(max(@case.width, @case.height)) / 2.0 + 20.0,
    part: min((now - @started) / flight_seconds, @lands_at() + 1.5 - now).clamp(0.0, 1.0),
  }
}
