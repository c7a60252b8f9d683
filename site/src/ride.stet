// Plays a trip out in time. The cart waits while a group goes over, so that only one is ever seen
// falling.
import ./balance { Footing }
import ./floor { Floor, Stance }
import ./luggage { Case }
import ./physics
import ./pile { Pile, Placed }
import ./trip { Fall, Trip }
import ./tumble { Tumble }

part proofs/ride

const paces_a_second = 24.0
const tipping_seconds = 1.4
const tipping_degrees = 32.0

pub data Tipping { fall: Fall, started: F64 }

// The cart is drawn `behind` the trip by up to a pace, as it rolls up to where the trip has got to.
pub type Ride {
  pub readonly trip: Trip,
  pub readonly ground: Floor,
  pub readonly now: F64 = 0.0,
  pub readonly tipping: Tipping? = none,
  pub readonly tumbles: List<Tumble> = [],
  behind: F64 = 0.0,
}
  // The group that's seen tipping is the trip's latest fall, and the trip waits at that pace.
  claim if @tipping is some(it) { @trip.falls.last() == it.fall and it.fall.pace == @trip.pace }
  // Each case that was loaded is in the picture just once, either on the cart or off it.
  claim is_permutation(
    cases_of(on_cart(@trip, @tipping).cases) + @tumbles.map(it => it.case),
    cases_of(@trip.loaded.cases),
  )
  // No two spilled cases share any of the floor, whichever falls they came from.
  claim tumble.lie_apart(@tumbles)

spec fn cases_of(placed: [Placed]) -> [Case] { placed.map(it => it.case) }

spec fn on_cart(trip: Trip, tipping: Tipping?) -> Pile {
  if tipping is some(it) { it.fall.pile } else { trip.aboard }
}

pub fn Ride.new(take pile: Pile, take slopes: List<Int>) -> Ride {
  claim result.trip.loaded == pile and result.trip.slopes == slopes
  claim result.trip.pace == 0 and result.trip.falls.is_empty()

  Ride { ground: Floor(slopes), trip: Trip(pile, slopes) }
}

pub fn Ride.paces(self) -> F64 { F64(@trip.pace) - @behind }

pub fn Ride.paces_left(self) -> F64 { F64(@trip.slopes.size) - @paces() }

pub fn Ride.stance(self) -> Stance { @ground.stance(@paces()) }

pub fn Ride.is_over(self) -> Bool {
  claim if result { @trip.has_arrived() and @tipping is none }
  claim if result {
    @tumbles.size == @trip.falls.flat_map(fall => fall.cases).size
  }

  @trip.has_arrived() and @behind <= 0.0
}

pub fn Ride.is_spilling(self) -> Bool {
  @tipping is not none or @tumbles.any(it => @now < it.started + tumble.seconds)
}

// What's drawn on the cart. A group that's going over is still part of it, until it's shed.
pub fn Ride.pile(self) -> Pile {
  claim result == on_cart(@trip, @tipping)

  @tipping?.fall.pile else @trip.aboard
}

// The one group that's outlined. It's the one that's going over, or else the low side's weakest.
pub fn Ride.watched(self) -> Footing? {
  claim if @tipping is some(it) { result == it.fall.footing }
  claim if @tipping is none and result is some(footing) {
    physics.lean(footing.side, @trip.slope()) > 0
  }

  claim if result is some(footing) {
    footing.is_true_of(on_cart(@trip, @tipping))
      and physics.is_weakest(on_cart(@trip, @tipping), footing.base, footing.side)
  }

  if @tipping is some(it) { return it.fall.footing }
  if @trip.slope() == 0 or @is_spilling() { return none }
  balance.weakest(@trip.aboard, balance.low_side(@trip.slope()))
}

// How many degrees the falling group has gone over. It starts slowly, as a real one does.
pub fn Ride.tipped(self) -> F64 {
  started = @tipping?.started else return 0.0
  0.5 + (tipping_degrees - 0.5) * ((@now - started) / tipping_seconds).powi(3)
}

pub fn Ride.advance(edit self, seconds: F64) {
  claim @trip.loaded == old @trip.loaded and @trip.slopes == old @trip.slopes

  // A frame adds at most one fall, and that's the group that's then seen tipping.
  claim @trip.falls == old @trip.falls
    or (@tipping is some(it) and @trip.falls == old @trip.falls + [it.fall])

  // Nothing else falls, and the trip doesn't go on, while a case is in the air.
  claim if @tumbles.any(it => @now < it.started + tumble.seconds) { @trip == old @trip }

  @now += seconds
  if @tipping is some(it) and @now >= it.started + tipping_seconds { @shed_group() }
  if not @is_spilling() { @roll(@speed() * seconds) }
}

pub fn Ride.finish(edit self) {
  claim @is_over() and @trip.loaded == old @trip.loaded and @trip.slopes == old @trip.slopes

  while not @is_over() { @advance(1.0) }
}

// The group that was going over leaves the cart.
fn Ride.shed_group(edit self) {
  claim @trip == old @trip

  fall = @tipping?.fall else return
  scattered = tumble.scatter(fall, tipping_degrees, @ground, @tumbles, @now)
  proof splits_the_pile(fall, @trip)
  spec all_off = @tumbles.map(it => it.case) + scattered.map(it => it.case)
  @tumbles.append(scattered)
  prove @tumbles.map(it => it.case) == all_off
  @tipping = none
}

fn Ride.roll(edit self, paces: F64) {
  require @tipping is none

  @behind -= paces
  while @behind <= 0.0 and not @trip.has_arrived() {
    falls = @trip.falls.size
    @trip.step()
    if @trip.falls.get(falls) is some(fall) {
      @tipping = Tipping { fall, started: @now }
      break
    }

    @behind += 1.0
  }

  @behind = max(@behind, 0.0)
}

// The cart labors uphill and runs away downhill. It eases off at each end, and just before a fall.
fn Ride.speed(self) -> F64 {
  to_an_end = min(@paces(), @paces_left())
  ahead = @trip.slopes.get(@trip.pace + 3) else 0
  suspense = if balance.first_to_fall(@trip.aboard, ahead) is none { 1.0 } else { 0.35 }
  paces_a_second * (1.0 + F64(@trip.slope()) / 125.0) * min(0.25 + to_an_end / 10.0, suspense)
}
