// One run of the cart across the lobby, a step at a time. The page draws this very value as it
// goes, so its claims hold for every frame.
import ./balance { Footing }
import ./physics
import ./pile { Pile, Placed }

// `pile` is the load as it was just before this fall, and `cases` is the part of it that fell.
pub data Fall { pace: Size, pile: Pile, footing: Footing, cases: List<Placed> }

pub type Trip {
  pub readonly slopes: List<Int>,
  pub readonly pace: Size,
  pub readonly loaded: Pile,
  pub readonly aboard: Pile,
  pub readonly falls: List<Fall>,
}
  claim @pace <= @slopes.size
  // Each case that was loaded is either aboard or spilled, and never both.
  claim is_permutation(@aboard.cases + @falls.flat_map(fall => fall.cases), @loaded.cases)
  // Nothing is lost for as long as the pile can take the slopes.
  claim has_come_to(@aboard, @pace, @falls, @loaded, @slopes)
  // Every fall is of the weakest group that's left, at the first pace that's too steep for it.
  claim every at, fall in @falls {
    fall.is_due(@slopes) and has_come_to(fall.pile, fall.pace, @falls[..at], @loaded, @slopes)
  }

pub spec fn has_stood(pile: Pile, slopes: [Int]) -> Bool {
  every slope in slopes { physics.stands(pile, slope) }
}

// The pile is what the earlier falls have left of the load, and it has stood from the last of them
// up to this pace.
spec fn has_come_to(pile: Pile, pace: Int, earlier: [Fall], loaded: Pile, slopes: [Int]) -> Bool {
  pace <= slopes.size and match earlier.last() {
    none => pile == loaded and 0 <= pace and has_stood(pile, slopes[..pace])
    some(last) =>
      last.leaves(pile) and last.pace <= pace and has_stood(pile, slopes[last.pace..pace])
  }
}

// What fell is the group that goes first at this pace, with all that it carries and nothing else.
pub spec fn Fall.is_due(self, slopes: [Int]) -> Bool {
  opaque

  @pace < slopes.size
    and @footing.is_true_of(@pile)
    and physics.goes_first(@pile, @footing.base, @footing.side, slopes[@pace])
    and @cases == @pile.cases.filter(case => case.is_in_group_of(@footing.base.piece()))
}

// The cases that didn't fall are just where they were.
pub spec fn Fall.leaves(self, rest: Pile) -> Bool {
  rest.cases == @pile.cases.filter(case => not case.is_in_group_of(@footing.base.piece()))
}

pub fn Trip.new(take pile: Pile, take slopes: List<Int>) -> Trip {
  claim result.loaded == pile and result.slopes == slopes and result.pace == 0
  claim result.falls.is_empty()

  Trip { slopes, pace: 0, loaded: copy pile, aboard: pile, falls: [] }
}

pub fn Trip.has_arrived(self) -> Bool { @pace == @slopes.size }

// The lobby is level where the route ends.
pub fn Trip.slope(self) -> Int { @slopes.get(@pace) else 0 }

// Spills the weakest group if it can't take the slope here, and otherwise rolls on by a pace.
// What's left after a fall is tested again on the spot, since it may have lost a counterweight.
pub fn Trip.step(edit self) {
  require not @has_arrived()
  claim @loaded == old @loaded and @slopes == old @slopes
  claim if physics.stands(old @aboard, old @slope()) {
    @pace == old @pace + 1 and @aboard == old @aboard and @falls == old @falls
  } else {
    @pace == old @pace
      and @falls.last() is some(fall)
      and @falls == old @falls + [fall]
      and (fall.pace, fall.pile) == (@pace, old @aboard)
      and @aboard.cases.size < old @aboard.cases.size
  }

  footing = balance.first_to_fall(@aboard, @slope()) else {
    @pace += 1
    return
  }

  pile = copy @aboard
  cases = @aboard.take_group(footing.base.piece())
  prove is_permutation(@aboard.cases + cases, pile.cases)
  fall = Fall { pace: @pace, pile, footing, cases }
  spec added = fall
  prove fall.is_due(@slopes) and fall.leaves(@aboard)
  @falls.push(fall)
  prove @falls.flat_map(it => it.cases) == (old @falls).flat_map(it => it.cases) + added.cases
  prove every at in 0..@falls.size { @falls[..at] == (old @falls)[..at] }
}

pub fn Trip.finish(edit self) {
  claim @has_arrived() and @loaded == old @loaded and @slopes == old @slopes
  claim terminates

  while not @has_arrived() {
    decreases (@slopes.size - @pace, @aboard.cases.size)

    @step()
  }
}

pub data Tally { loaded: Size, aboard: Size, spilled: Int }

// Each figure is counted by itself, and they still add up.
pub fn Trip.tally(self) -> Tally {
  claim result.aboard + result.spilled == result.loaded
  claim result.loaded == @loaded.cases.size and result.aboard == @aboard.cases.size

  Tally {
    loaded: @loaded.cases.size,
    aboard: @aboard.cases.size,
    spilled: @falls.flat_map(fall => fall.cases).size,
  }
}

// A load arrives whole just when it can take every slope on the way.
pub proof fn arrives_whole_if_it_can(trip: Trip) {
  require trip.has_arrived()
  claim trip.falls.is_empty() == has_stood(trip.loaded, trip.slopes)

  the_weakest_falls_first(trip)
}

// The first thing to fall is the load's weakest group, at the first pace that's too steep for it.
pub proof fn the_weakest_falls_first(trip: Trip) {
  claim if trip.falls.first() is some(first) {
    first.pile == trip.loaded
      and first.is_due(trip.slopes)
      and has_stood(trip.loaded, trip.slopes[..first.pace])
      and not physics.stands(trip.loaded, trip.slopes[first.pace])
  }
}
