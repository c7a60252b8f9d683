import ./cart
import ./helpers { Drop, dropped, pile_of }
import ./luggage { Piece }

fn limit(pile: Pile, side: Side) -> (Piece, Int) {
  found = weakest(pile, side) else panic("the pile is empty")
  (found.base.piece(), found.safe_lean())
}

fn falls(pile: Pile, slope: Int) -> (Piece, Side)? {
  first_to_fall(pile, slope).map(first => (first.base.piece(), first.side))
}

test "an empty cart stands on any slope" (slope: i8) { expect first_to_fall(Pile(), slope) is none }

test "one case tips when its weight passes a corner" {
  // The weight is 64 up, 30 from the back and 20 from the front.
  pile = pile_of([(:wardrobe, 20, 0)])
  expect limit(pile, :back) == (:wardrobe, 46) and limit(pile, :front) == (:wardrobe, 31)
  expect falls(pile, 31) is none and falls(pile, 32) == (:wardrobe, :front)
  expect falls(pile, -46) is none and falls(pile, -47) == (:wardrobe, :back)
}

test "an overhanging case tips over the edge of what's under it" {
  // The weight is at x = 95, which is 5 inside the deck's end, and 12 up.
  expect limit(pile_of([(:valise, 80, 0)]), :front) == (:valise, 41)
}

test "a case whose weight is right over a corner just stands" {
  pile = pile_of([(:valise, -15, 0)])
  expect falls(pile, 0) is none and falls(pile, -1) == (:valise, :back)
}

test "the weakest group can be in the middle of the pile" {
  // The box and what it carries weigh 50 kg, at x = 42.4 and 52.6 above its bottom. Its foot is
  // 25..50.
  pile = pile_of([(:sea_chest, 10, 0), (:top_hat_box, 25, 40), (:strongbox, 25, 85)])
  expect limit(pile, :front) == (:top_hat_box, 14) and limit(pile, :back) == (:top_hat_box, 33)
}

test "each side has its own weakest group" {
  pile = pile_of([(:steamer_trunk, 5, 0), (:tan_suitcase, -10, 50), (:parrot, 65, 50)])
  expect limit(pile, :back) == (:tan_suitcase, 19) and limit(pile, :front) == (:parrot, 30)
}

test "a counterweight holds down a case that would tip by itself" {
  expect falls(pile_of([(:valise, -20, 0)]), 0) == (:valise, :back)
  expect falls(pile_of([(:valise, -20, 0), (:strongbox, -5, 30)]), 0) is none
}

test "a pile that comes apart both ways loses the group that's further past its limit" {
  // The valise tips above -42%, and the chest, whose weight is 2 past the cage, above -16%.
  pile = pile_of([(:valise, -20, 0), (:parrot, 45, 0), (:sea_chest, 30, 50)])
  expect falls(pile, 0) == (:valise, :back)
  expect falls(pile, 15) == (:sea_chest, :front)
}

test "of two that are as far past their limits, the one that tips backward goes first" {
  // The strongbox's weight is 5 past the deck's end and 10 up, and the valise's 6 past and 12 up.
  pile = pile_of([(:strongbox, 87, 0), (:valise, -21, 0)])
  expect falls(pile, 0) == (:valise, :back) and falls(pile, 1) == (:strongbox, :front)
}

// A second opinion, in floats and by geometry alone. It finds what a case carries by what touches
// its top, and gives the slopes between which the group's plumb line stays on its support.
fn plain_limits(pile: Pile, base: Placed) -> (F64, F64) {
  (x, height) = plain_weight(pile, base)
  (from, to) = match pile.cases.first_where(below => is_on(base, below)) {
    some(below) => (below.x, below.x + below.case.width)
    none => (0, 100)
  }

  (
    100.0 * (F64(max(from, base.x)) - x) / height,
    100.0 * (F64(min(to, base.x + base.case.width)) - x) / height,
  )
}

// The x of a group's combined weight, and its height above the group's bottom.
fn plain_weight(pile: Pile, base: Placed) -> (F64, F64) {
  group = plain_group(pile, base)
  kg = F64(group.sum(it => Int(it.case.kg)))
  (
    F64(group.sum(it => (it.x + it.case.across) * it.case.kg)) / kg,
    F64(group.sum(it => (it.y + it.case.up - base.y) * it.case.kg)) / kg,
  )
}

fn is_on(above: Placed, below: Placed) -> Bool {
  above.y == below.y + below.case.height
    and above.x < below.x + below.case.width
    and below.x < above.x + above.case.width
}

fn plain_group(pile: Pile, base: Placed) -> List<Placed> {
  var group: List<Placed> = [base]
  for above in pile.cases {
    if is_on(above, base) { group.append(plain_group(pile, above)) }
  }

  group
}

test "every group's limits match a plain calculation" (drops: List<Drop>) {
  pile = dropped(drops)
  for base in pile.cases {
    (lowest, highest) = plain_limits(pile, base)
    expect F64(footing(pile, base, :back).safe_lean()) == (1e-9 - lowest).floor()
    expect F64(footing(pile, base, :front).safe_lean()) == (highest + 1e-9).floor()
  }
}

test "every group's yellow mark is at its combined weight, from either side" (drops: List<Drop>) {
  pile = dropped(drops)
  for base in pile.cases {
    (x, height) = plain_weight(pile, base)
    for side in Side.all {
      // The picture's origin is under the middle of the deck, which is 100 long and 24 high.
      mark = cart.weight_of(footing(pile, base, side))
      expect mark.x.is_near(x - 50.0, 1e-9) and mark.y.is_near(-24.0 - F64(base.y) - height, 1e-9)
    }
  }
}

test "of two groups that are exactly as weak, the one that was loaded first goes first" {
  // The valise and the mint hatbox each have their weight right over a back corner.
  pile = pile_of([(:valise, -15, 0), (:top_hat_box, 75, 0), (:mint_hatbox, 52, 45)])
  expect falls(pile, -1) == (:valise, :back)
}
