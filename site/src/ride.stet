// Plays a trip out in time. The cart waits while a group goes over, so that only one is ever seen
// falling.
import ./balance
import ./floor { Floor, Stance }
import ./pile { Pile }
import ./trip { Fall, Trip }
import ./tumble { Tumble }

const paces_a_second = 24.0
const tipping_seconds = 1.4
const tipping_degrees = 32.0

pub data Tipping { fall: Fall, started: F64 }

// The cart is drawn `behind` the trip by up to a pace, as it rolls up to where the trip has got to.
pub type Ride {
  pub readonly trip: Trip,
  pub readonly ground: Floor,
  pub readonly now: F64 = 0.0,
  pub readonly tipping: Tipping? = none,
  pub readonly tumbles: List<Tumble> = [],
  behind: F64 = 0.0,
}

pub fn Ride.new(take pile: Pile, take slopes: List<Int>) -> Ride {
  Ride { ground: Floor(slopes), trip: Trip(pile, slopes) }
}

pub fn Ride.paces(self) -> F64 { F64(@trip.pace) - @behind }

pub fn Ride.paces_left(self) -> F64 { F64(@trip.slopes.size) - @paces() }

pub fn Ride.stance(self) -> Stance { @ground.stance(@paces()) }

pub fn Ride.is_over(self) -> Bool { @trip.has_arrived() and @behind <= 0.0 }

pub fn Ride.is_spilling(self) -> Bool {
  @tipping is not none or @tumbles.any(it => @now < it.started + tumble.seconds)
}

// How many degrees the falling group has gone over. It starts slowly, as a real one does.
pub fn Ride.tipped(self) -> F64 {
  started = @tipping?.started else return 0.0
  0.5 + (tipping_degrees - 0.5) * ((@now - started) / tipping_seconds).powi(3)
}

pub fn Ride.advance(edit self, seconds: F64) {
  @now += seconds
  if @tipping is some(it) and @now >= it.started + tipping_seconds {
    @tumbles.append(tumble.scatter(it.fall, tipping_degrees, @ground, @now))
    @tipping = none
  }

  if not @is_spilling() { @roll(@speed() * seconds) }
}

pub fn Ride.finish(edit self) {
  while not @is_over() { @advance(1.0) }
}

fn Ride.roll(edit self, paces: F64) {
  @behind -= paces
  while @behind <= 0.0 and not @trip.has_arrived() {
    falls = @trip.falls.size
    @trip.step()
    if @trip.falls.get(falls) is some(fall) {
      @tipping = Tipping { fall, started: @now }
      break
    }

    @behind += 1.0
  }

  @behind = max(@behind, 0.0)
}

// The cart labors uphill and runs away downhill. It eases off at each end, and just before a fall.
fn Ride.speed(self) -> F64 {
  to_an_end = min(@paces(), @paces_left())
  ahead = @trip.slopes.get(@trip.pace + 3) else 0
  suspense = if balance.first_to_fall(@trip.aboard, ahead) is none { 1.0 } else { 0.35 }
  paces_a_second * (1.0 + F64(@trip.slope()) / 125.0) * min(0.25 + to_an_end / 10.0, suspense)
}
