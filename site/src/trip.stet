// One run of the cart across the lobby, a step at a time. The page draws this very value as it
// goes, so its claims hold for every frame.
import ./balance { Footing }
import ./physics
import ./pile { Pile, Placed }

pub data Fall { pace: Size, footing: Footing, cases: List<Placed> }

pub type Trip {
  pub readonly slopes: List<Int>,
  pub readonly pace: Size,
  pub readonly loaded: Pile,
  pub readonly aboard: Pile,
  pub readonly falls: List<Fall>,
}
  claim @pace <= @slopes.size
  // Each case that was loaded is either aboard or spilled, and never both.
  claim is_permutation(@aboard.cases + @falls.flat_map(fall => fall.cases), @loaded.cases)
  // Nothing is lost for as long as the pile can take the slopes.
  claim if @falls.is_empty() { @aboard == @loaded and has_stood(@loaded, @slopes[..@pace]) }
  // The first thing to fall is the load's weakest group, at the first pace that's too steep for it.
  claim if @falls.first() is some(first) { is_first_fall(first, @loaded, @slopes) }

spec fn has_stood(pile: Pile, slopes: [Int]) -> Bool {
  every slope in slopes { physics.stands(pile, slope) }
}

spec fn is_first_fall(fall: Fall, loaded: Pile, slopes: [Int]) -> Bool {
  (base, side) = (fall.footing.base, fall.footing.side)
  fall.pace < slopes.size
    and has_stood(loaded, slopes[..fall.pace])
    and physics.is_weakest(loaded, base, side)
    and physics.tips(loaded, base, side, slopes[fall.pace])
    and fall.cases == loaded.cases.filter(case => case.is_in_group_of(base.piece()))
}

pub fn Trip.new(take pile: Pile, take slopes: List<Int>) -> Trip {
  claim result.loaded == pile and result.slopes == slopes and result.pace == 0

  Trip { slopes, pace: 0, loaded: copy pile, aboard: pile, falls: [] }
}

pub fn Trip.has_arrived(self) -> Bool { @pace == @slopes.size }

// The lobby is level where the route ends.
pub fn Trip.slope(self) -> Int { @slopes.get(@pace) else 0 }

// Spills the weakest group if it can't take the slope here, and otherwise rolls on by a pace.
// What's left after a fall is tested again on the spot, since it may have lost a counterweight.
pub fn Trip.step(edit self) {
  require not @has_arrived()
  claim @loaded == old @loaded and @slopes == old @slopes
  claim if physics.stands(old @aboard, old @slope()) {
    @pace == old @pace + 1 and @aboard == old @aboard and @falls == old @falls
  } else {
    @pace == old @pace
      and @falls.size == old @falls.size + 1
      and is_first_fall(Fall { ..@falls[@falls.size - 1], pace: 0 }, old @aboard, [old @slope()])
  }

  footing = balance.first_to_fall(@aboard, @slope()) else {
    @pace += 1
    return
  }

  cases = @aboard.take_group(footing.base.piece())
  @falls.push(Fall { pace: @pace, footing, cases })
}

pub fn Trip.finish(edit self) {
  claim @has_arrived()

  while not @has_arrived() { @step() }
}

pub data Tally { loaded: Size, aboard: Size, spilled: Int }

// Each figure is counted by itself, and they still add up.
pub fn Trip.tally(self) -> Tally {
  claim result.aboard + result.spilled == result.loaded
  claim result.loaded == @loaded.cases.size and result.aboard == @aboard.cases.size

  Tally {
    loaded: @loaded.cases.size,
    aboard: @aboard.cases.size,
    spilled: @falls.flat_map(fall => fall.cases).size,
  }
}

// A load arrives whole just when it can take every slope on the way.
pub proof fn arrives_whole_if_it_can(trip: Trip) {
  require trip.has_arrived()
  claim trip.falls.is_empty() == has_stood(trip.loaded, trip.slopes)
}
