// The player's ways of rearranging a pile. Each finds a place where the cases can really rest, and
// returns the new pile, or none if there's no such place.
import ./luggage { Case, Piece }
import ./pile { Pile, Placed, deck_length, overhang }

const grid = 5

// Where a case's bottom left corner is.
pub data Spot { x: Int, y: Int }
pub type Direction = left | right | up | down

// Cases that move as one. The first is the base, and each spot is measured from the base's.
data Armful { cases: List<(Case, Spot)> }

fn Armful.of_one(case: Case) -> Armful { Armful { cases: [(case, Spot { x: 0, y: 0 })] } }

fn Armful.of_group(group: [Placed], base: Placed) -> Armful {
  claim result.cases.map(it => it.0) == cases_of(group)

  Armful { cases: group.map(it => (it.case, Spot { x: it.x - base.x, y: it.y - base.y })) }
}

spec fn cases_of(placed: [Placed]) -> [Case] { placed.map(it => it.case) }

// Both piles have the same cases, each turned the same way.
spec fn has_same_cases(before: Pile, after: Pile) -> Bool {
  is_permutation(cases_of(after.cases), cases_of(before.cases))
}

// Every case that was aboard is still exactly where it was.
spec fn keeps_in_place(before: Pile, after: Pile) -> Bool {
  every it in before.cases { after.cases.has(it) }
}

spec fn loses_none(before: Pile, after: Pile) -> Bool {
  every it in before.cases {
    any now in after.cases { now.case.piece == it.case.piece }
  }
}

fn Armful.put_on(self, pile: Pile, spot: Spot) -> Pile? {
  claim if result is some(after) {
    cases_of(after.cases) == cases_of(pile.cases) + @cases.map(it => it.0)
      and keeps_in_place(pile, after)
  }

  var stacked = copy pile
  for done, (case, offset) in @cases {
    invariant cases_of(stacked.cases) == cases_of(pile.cases) + @cases[..done].map(it => it.0)

    if not stacked.put(case, spot.x + offset.x, spot.y + offset.y) { return none }
  }

  stacked
}

// Tries the spots that have a rank, lowest first, and within a rank the closest to `wanted` first.
fn Armful.put_near(self, pile: Pile, wanted: Spot, rank: fn(Spot) -> Int?) -> Pile? {
  claim if result is some(after) {
    cases_of(after.cases) == cases_of(pile.cases) + @cases.map(it => it.0)
      and keeps_in_place(pile, after)
  }

  var spots = spots_on(pile).filter_map(spot => rank(spot).map(it => (it, spot)))
  spots.sort_by(((it, spot)) => (it, (spot.x - wanted.x).pow(2) + (spot.y - wanted.y).pow(2)))
  for (_, spot) in spots {
    if @put_on(pile, spot) is some(stacked) { return stacked }
  }

  none
}

fn spots_on(pile: Pile) -> List<Spot> {
  var heights = Set.of(pile.cases.map(case => case.top())), spots = List<Spot>()
  heights.add(0)
  for y in heights {
    for x in -overhang..deck_length + overhang by grid { spots.push(Spot { x, y }) }
  }

  spots
}

pub fn without(pile: Pile, piece: Piece) -> Pile {
  claim result.cases == pile.cases.filter(case => not case.is_in_group_of(piece))

  var rest = copy pile
  _ = rest.take_group(piece)
  rest
}

// Takes off one case alone, and lets what it carried come straight down. It's none if that would
// leave a case where it can't rest, or take one through another.
pub fn pull_out(pile: Pile, piece: Piece) -> Pile? {
  spec others = pile.cases.filter(it => not it.is_in_group_of(piece))
  spec carried = pile.cases.filter(it => it.beneath.has(piece))

  // What it carried is set down last, in its old order, and no further along the deck either way.
  claim if result is some(after) {
    columns_of(after.cases) == columns_of(others) + columns_of(carried)
  }

  claim if carried.is_empty() { result == without(pile, piece) }

  // Only that case leaves the cart, and none is turned or flipped.
  claim if result is some(after) {
    every it in pile.cases {
      (any now in after.cases { now.case == it.case }) == (it.case.piece != piece)
    }
  }

  // A case that it wasn't carrying stays exactly where it was.
  claim if result is some(after) {
    every it in pile.cases {
      if it.case.piece != piece and not it.beneath.has(piece) { after.cases.has(it) }
    }
  }

  proof none_carries_itself(pile)
  rest = without(pile, piece)
  var stacked = copy rest
  riders = pile.cases.filter(it => it.beneath.has(piece))
  for done, rider in riders {
    invariant columns_of(stacked.cases) == columns_of(others) + columns_of(riders[..done])
    invariant every it in others { stacked.cases.has(it) }
    invariant every it in riders[..done] {
      any now in stacked.cases { now.case == it.case }
    }

    invariant if done == 0 { stacked == rest }
    invariant every now in stacked.cases { now.case.piece != piece }

    support = rider.beneath[rider.beneath.size - 1]
    y = if support == piece {
      level_below(rest, rider)
    } else {
      stacked.find(support)?.top() else panic("a support is restacked before its riders")
    }

    if not stacked.put(rider.case, rider.x, y) { return none }
  }

  if any_passed_through(pile, stacked) { none } else { stacked }
}

spec fn columns_of(placed: [Placed]) -> [(Case, Int)] { placed.map(it => (it.case, it.x)) }

// The height of the first case straight below this one, or else of the deck.
fn level_below(pile: Pile, placed: Placed) -> Int {
  below = pile.cases.filter(it => it.top() <= placed.y and it.span().overlaps(placed.span()))
  below.map(it => it.top()).max() else 0
}

// After a long drop, a case could have room under one that was in its way.
fn any_passed_through(before: Pile, after: Pile) -> Bool {
  claim if every it in after.cases { before.cases.has(it) } { not result }

  after.cases.any(low => after.cases.any(high => {
    low.y < high.y
      and low.span().overlaps(high.span())
      and before.find(low.piece()) is some(was_low)
      and before.find(high.piece()) is some(was_high)
      and was_low.y > was_high.y
  }))
}

// Puts a waiting piece on top of the pile, toward the middle. It's laid on its side if it won't fit
// upright.
pub fn load(pile: Pile, piece: Piece) -> Pile? {
  claim if result is some(after) { after.has(piece) and keeps_in_place(pile, after) }

  top = pile.cases.map(case => case.top()).max() else 0
  for case in [Case(piece), Case(piece).turned()] {
    middle = Spot { x: (deck_length - case.width) / 2, y: top }
    if set_down(pile, case, middle) is some(stacked) { return stacked }
  }

  none
}

// Every pile that the player could make by setting this piece down, in any pose and any spot.
pub fn ways_to_add(pile: Pile, piece: Piece) -> List<Pile> {
  claim every after in result { is_one_more(pile, after, piece) }

  var ways = List<Pile>()
  spots = spots_on(pile)
  for is_flipped in [false, true] {
    for turns in 0..4 {
      case = Case.posed(piece, turns, is_flipped)
      for spot in spots {
        var after = copy pile
        if after.put(case, spot.x, spot.y) { ways.push(after) }
      }
    }
  }

  ways
}

// The piece has been set down, and nothing else has moved.
pub spec fn is_one_more(before: Pile, after: Pile, piece: Piece) -> Bool {
  after.cases.last() is some(added)
    and after.cases == before.cases + [added]
    and added.piece() == piece
}

// Adds a case that isn't aboard, as near to `wanted` as it can go.
fn set_down(pile: Pile, case: Case, wanted: Spot) -> Pile? {
  claim if result is some(after) { cases_of(after.cases) == cases_of(pile.cases) + [case] }
  claim if result is some(after) { keeps_in_place(pile, after) }

  Armful.of_one(case).put_near(pile, wanted, _ => 0)
}

// Brings a piece that's aboard, with what it carries, as near to `wanted` as it can go.
fn carry(pile: Pile, piece: Piece, wanted: Spot) -> Pile? {
  spec others = pile.cases.filter(it => not it.is_in_group_of(piece))

  claim if result is some(after) { has_same_cases(pile, after) }

  // If every case is where it was, it's the same pile, so ties go as before. Otherwise the cases
  // that were carried count as set down last.
  claim if result is some(after) {
    if every it in after.cases { pile.cases.has(it) } {
      after == pile
    } else {
      cases_of(after.cases) == cases_of(others) + cases_of(pile.group_of(piece))
    }
  }

  proof splits_in_two(pile, piece)
  armful = Armful.of_group(pile.group_of(piece), try pile.find(piece))
  stacked = try armful.put_near(without(pile, piece), wanted, _ => 0)
  if stacked.cases.all(it => pile.cases.has(it)) { pile } else { stacked }
}

// Drops a dragged case, which may have been turned or flipped on the way. `wanted` is none if it's
// away from the cart.
pub fn drop(pile: Pile, case: Case, wanted: Spot?) -> Pile? {
  // Away from the cart, it leaves with all that it carried, and every other case stays as it was.
  claim if wanted is none {
    result is some(after)
      and after.cases
        == pile.cases.filter(it => it.case.piece != case.piece and not it.beneath.has(case.piece))
  }

  // Over the cart, no case comes off.
  claim if wanted is not none and result is some(after) { loses_none(pile, after) }

  // A case from the shelf is added as it's held, and moves no other.
  claim if wanted is not none and not pile.has(case.piece) and result is some(after) {
    cases_of(after.cases) == cases_of(pile.cases) + [case] and keeps_in_place(pile, after)
  }

  spot = wanted else return without(pile, case.piece)
  placed = pile.find(case.piece) else return set_down(pile, case, spot)
  if placed.case == case { return carry(pile, case.piece, spot) }

  // A group is carried as it's stacked, so it's first restacked on the case in its new pose.
  carry(try repose(pile, case), case.piece, spot)
}

// Moves a piece and what it carries to the next spot in that direction.
pub fn nudge(pile: Pile, piece: Piece, direction: Direction) -> Pile? {
  claim if result is some(after) { has_same_cases(pile, after) }

  proof splits_in_two(pile, piece)
  base = try pile.find(piece)
  armful = Armful.of_group(pile.group_of(piece), base)
  from = Spot { x: base.x, y: base.y }
  armful.put_near(without(pile, piece), from, spot => rank_of_step(from, spot, direction))
}

// Up and down go to the next level, and left and right keep to a level for as long as it has room.
// So between them they reach every spot, even one that's never the nearest.
fn rank_of_step(from: Spot, to: Spot, direction: Direction) -> Int? {
  match direction {
    :up if to.y > from.y => to.y - from.y
    :down if to.y < from.y => from.y - to.y
    :left if to.x < from.x => if to.y == from.y { 0 } else { 1 }
    :right if to.x > from.x => if to.y == from.y { 0 } else { 1 }
    else => none
  }
}

// Swaps a case for the same piece in another pose, and restacks what it carried on top of it.
pub fn repose(pile: Pile, case: Case) -> Pile? {
  spec others = pile.cases.filter(it => not it.is_in_group_of(case.piece))
  spec carried = pile.cases.filter(it => it.beneath.has(case.piece))

  claim if result is some(after) {
    cases_of(after.cases) == cases_of(others) + [case] + cases_of(carried)
  }

  claim if result is some(after) { loses_none(pile, after) }

  before = try pile.find(case.piece)
  middle = Spot { x: before.x + (before.case.width - case.width) / 2, y: before.y }
  var stacked = try set_down(without(pile, case.piece), case, middle)
  riders = pile.cases.filter(it => it.beneath.has(case.piece))
  for done, rider in riders {
    invariant cases_of(stacked.cases) == cases_of(others) + [case] + cases_of(riders[..done])

    support = rider.beneath[rider.beneath.size - 1]
    was = pile.find(support) else panic("a rider's support is in the pile")
    now = stacked.find(support) else panic("a support is restacked before its riders")
    shift = (2 * (now.x - was.x) + now.case.width - was.case.width) / 2
    stacked = try set_down(stacked, rider.case, Spot { x: rider.x + shift, y: now.top() })
  }

  stacked
}

proof fn splits_in_two(pile: Pile, base: Piece) {
  spec group = pile.cases.filter(case => case.is_in_group_of(base))
  spec rest = pile.cases.filter(case => not case.is_in_group_of(base))

  claim is_permutation(cases_of(rest) + cases_of(group), cases_of(pile.cases))

  permutation_map(rest + group, pile.cases, it => it.case)
}

proof fn none_carries_itself(pile: Pile) {
  claim every it in pile.cases { not it.beneath.has(it.case.piece) }
}
