import ./helpers { jumbled, pile_of }
import ./jobs
import ./luggage { Piece }
import ./ride { Ride }
import ./route
import ./balance

// A case's corners as it's drawn, in order round it.
fn corners(case: Case, stance: Stance) -> List<Point> {
  (x, y) = (F64(case.width) / 2.0, F64(case.height) / 2.0)
  [(-x, -y), (x, -y), (x, y), (-x, y)].map(it => {
    Point { x: it.0, y: it.1 }.rotated(stance.degrees).plus(stance.at)
  })
}

// Two rectangles are apart just when one of them lies wholly beyond a side of the other.
fn is_beyond_a_side(it: Tumble, of: Tumble) -> Bool {
  seen = corners(it.case, it.to).map(corner => corner.minus(of.to.at).rotated(-of.to.degrees))
  (x, y) = (F64(of.case.width) / 2.0, F64(of.case.height) / 2.0)
  seen.all(at => at.x >= x)
    or seen.all(at => at.x <= -x)
    or seen.all(at => at.y >= y)
    or seen.all(at => at.y <= -y)
}

// The pile may hold any of the luggage, which makes for more falls than a job's own would.
fn careless_ride(seed: u64) -> Ride {
  job = jobs.all[Int(seed % 10)]
  luggage = if seed / 10 % 2 == 0 { job.luggage } else { Piece.all.reversed() }
  Ride(jumbled(luggage, seed), route.slopes(job.ramps))
}

test "no two spilled cases overlap where they land" (seed: u64) {
  var ride = careless_ride(seed)
  ride.finish()
  for at, one in ride.tumbles {
    for other in ride.tumbles[..at] {
      expect is_beyond_a_side(one, other) or is_beyond_a_side(other, one)
    }
  }
}

test "each spilled case lands clear of the deck on the side that it tipped to, and stays there" (
  seed: u64,
) {
  var ride = careless_ride(seed), landed = Map<Piece, Text>()
  while not ride.is_over() {
    ride.advance(0.3)
    for it in ride.tumbles.filter(it => ride.now > it.started + seconds) {
      place = it.stance(ride.now).transform()
      expect landed.get_or_insert(it.case.piece, copy place) == place
    }
  }

  expect landed.size == ride.trip.tally().spilled
  for fall in ride.trip.falls {
    rig = ride.ground.stance(F64(fall.pace))
    for it in ride.tumbles.filter(it => fall.cases.any(placed => placed.case == it.case)) {
      ahead = corners(it.case, it.to).map(corner => corner.minus(rig.at).rotated(-rig.degrees).x)
      expect ahead.all(x => if fall.footing.side == :front { x > 50.0 } else { x < -50.0 })
    }
  }
}

test "the two largest trunks lie apart, wherever the floor bends under them" {
  pile = pile_of([(:steamer_trunk, 5, 0), (:wardrobe, 25, 50)])
  slopes = route.slopes(jobs.duchess.ramps)
  ground = Floor(slopes)
  for side in Side.all {
    footing = balance.footing(pile, pile.cases[0], side)
    for pace in 0..slopes.size {
      fall = Fall { pace, pile, footing, cases: pile.cases }
      [low, high] = scatter(fall, 32.0, ground, [], 0.0) else panic("two cases fell")
      expect is_beyond_a_side(low, high) or is_beyond_a_side(high, low)
    }
  }
}

// Whether the camera puts a point of the lobby in the part of the picture that every window shows.
fn is_in_view(camera: Str, at: Point) -> Bool {
  numbers =
    camera.replace("(", " ").replace(")", " ").words().list().filter_map(it => it.to_float())
  [scale, x, y] = numbers else panic("that isn't a scale and a shift")
  (scale * (at.x + x)).abs() <= 140.0 and -242.0 <= scale * (at.y + y) <= 28.0
}

test "the camera has all of each case in view as it lands, along with the cart" (seed: u64) {
  var ride = careless_ride(seed)
  while not ride.is_over() {
    ride.advance(0.2)
    glances = ride.tumbles.map(it => it.glance(ride.now))
    camera = frame.following(ride.stance(), pulled_back: 1.0, glances: glances)
    expect is_in_view(camera, ride.stance().at)
    for it in ride.tumbles.filter(it => it.lands_at() <= ride.now <= it.lands_at() + 0.5) {
      expect corners(it.case, it.to).all(corner => is_in_view(camera, corner))
    }
  }
}

test "the camera doesn't pull back for a case that lands near the cart, or one that's long gone" {
  var ride = Ride(pile_of([(:mint_hatbox, 90, 0)]), route.slopes([]))
  while not ride.is_over() {
    ride.advance(0.1)
    glances = ride.tumbles.map(it => it.glance(ride.now))
    expect frame.following(ride.stance(), pulled_back: 1.0, glances: glances)
      .starts_with("scale(0.7)")
  }
}
