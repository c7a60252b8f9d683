import random
import ./helpers { Drop, dropped, jumbled, pile_of }
import ./jobs
import ./layout { Place }
import ./luggage { Turns }

fn places(pile: Pile?) -> List<(Piece, Int, Int)> {
  (pile else return []).cases.map(case => (case.piece(), case.x, case.y))
}

test "loading builds a tower in the middle of the deck" {
  expect places(load(Pile(), :sea_chest)) == [(:sea_chest, 15, 0)]
  expect places(load(pile_of([(:sea_chest, 15, 0)]), :champagne))[1] == (:champagne, 25, 40)
}

test "a case that can't stand anywhere is loaded on its side" {
  loaded = load(pile_of([(:steamer_trunk, 5, 0), (:sea_chest, 15, 50), (:trombone, 0, 90)]), :clock)
  expect places(loaded)[3] == (:clock, -5, 110)
}

test "a case that's set down snaps to the nearest place that it can rest" {
  pile = pile_of([(:sea_chest, 0, 0)])
  expect places(set_down(pile, Case(:valise), Spot { x: 12, y: 70 }))[1] == (:valise, 10, 40)
  expect places(set_down(pile, Case(:valise), Spot { x: 58, y: 5 }))[1] == (:valise, 70, 0)
}

test "a case takes what it carries along" {
  pile = pile_of([(:sea_chest, 0, 0), (:valise, 10, 40)])
  expect places(nudge(pile, :sea_chest, :right)) == [(:sea_chest, 5, 0), (:valise, 15, 40)]
}

test "nudging climbs onto a neighbor, comes down again, and stops at the end" {
  pile = pile_of([(:sea_chest, 0, 0), (:valise, 70, 0)])
  expect places(nudge(pile, :valise, :left))[1] == (:valise, 65, 40)
  expect places(nudge(pile, :valise, :up))[1] == (:valise, 65, 40)
  expect nudge(pile, :valise, :down) is none
  expect places(nudge(pile_of([(:sea_chest, 0, 0), (:valise, 65, 40)]), :valise, :down))[1]
    == (:valise, 70, 0)
  expect nudge(pile_of([(:valise, 80, 0)]), :valise, :right) is none
}

test "a case turns about its middle, and lifts what it carries" {
  pile = pile_of([(:sea_chest, 15, 0), (:valise, 30, 40), (:parrot, 35, 70)])
  turned = repose(pile, Case(:sea_chest).turned())
  expect places(turned) == [(:sea_chest, 30, 0), (:valise, 30, 70), (:parrot, 35, 100)]
}

test "what a turned case carries follows its middle" {
  pile = layout.stack([
    Place { piece: :steamer_trunk, x: -25, y: 0, turns: 1 },
    Place { piece: :rose_hatbox, x: -20, y: 90 },
  ])
  expect places(repose(pile, pile.cases[0].case.turned()))
    == [(:steamer_trunk, -25, 0), (:rose_hatbox, 0, 50)]
}

test "what a turned case carries stays on top of it, even when the deck is nearer" {
  pile = layout.stack([
    Place { piece: :clock, x: -5, y: 0, turns: 1 },
    Place { piece: :valise, x: 30, y: 30 },
  ])
  expect places(repose(pile, pile.cases[0].case.turned())) == [(:clock, 35, 0), (:valise, 30, 110)]
}

// Twice the distance from one case's middle to another's, which is always a whole number.
fn twice_offset(from: Placed, to: Placed) -> Int {
  2 * (to.x - from.x) + to.case.width - from.case.width
}

test "after a turn, each carried case has its old place on the one under it, if there's room" (
  seed: u64,
) {
  pile = jumbled(Piece.all.reversed(), seed)
  for turned in pile.cases {
    after = repose(pile, turned.case.turned()) else continue
    for at, rider in after.cases {
      before = pile.find(rider.piece()) else panic("a turn adds no case")
      if not before.beneath.has(turned.piece()) { continue }
      support = before.beneath[before.beneath.size - 1]
      (some(was), some(now)) =
        (pile.find(support), after.find(support)) else panic("a case is lost")

      // Places are 5 cm apart, so the old one may be 2.5 cm from the nearest.
      offset = twice_offset(was, before)
      for x in -25..=125 by 5 {
        if (twice_offset(now, Placed { ..rider, x }) - offset).abs() > 5 { continue }
        var tried = layout.stack(layout.of(after)[..at])
        if tried.put(rider.case, x, now.top()) {
          expect rider.y == now.top() and (twice_offset(now, rider) - offset).abs() <= 5
        }
      }
    }
  }
}

test "a turn is refused if there's no room for what the case carries" {
  pile = pile_of([(:wardrobe, 25, 0), (:sea_chest, 15, 90), (:steamer_trunk, 5, 130)])
  expect repose(pile, Case(:sea_chest).turned()) is none
}

fn manifest(pile: Pile) -> List<Int> { pile.cases.map(case => Int(case.piece())).sorted() }

test "no move loses a case or adds one" (drops: List<Drop>, direction: Direction, x: i8, y: u8) {
  pile = dropped(drops)
  for placed in pile.cases {
    for moved in [
      nudge(pile, placed.piece(), direction),
      carry(pile, placed.piece(), Spot { x, y }),
      repose(pile, placed.case.turned()),
    ] {
      if moved is some(after) { expect manifest(after) == manifest(pile) }
    }
  }
}

test "turning a case leaves every other one turned as it was" (drops: List<Drop>) {
  pile = dropped(drops)
  for placed in pile.cases {
    after = repose(pile, placed.case.turned()) else continue
    for before in pile.cases {
      expect after.find(before.piece())?.case
        == if before == placed { before.case.turned() } else { before.case }
    }
  }
}

test "turning the bottom of a tall tower keeps all of it" {
  pile = pile_of([
    (:cabin_trunk, 10, 0), (:hamper, 20, 35), (:valise, 25, 65), (:rose_hatbox, 25, 95),
    (:mint_hatbox, 30, 125), (:strongbox, 30, 150),
  ])
  expect places(repose(pile, Case(:cabin_trunk).turned().turned())) == places(pile)
}

test "flipping a case moves nothing" (drops: List<Drop>) {
  pile = dropped(drops)
  for placed in pile.cases {
    after = places(repose(pile, placed.case.flipped()))
    expect after.size == pile.cases.size and places(pile).all(place => after.has(place))
  }
}

// Every place to which the arrow keys can take a piece.
fn reached_by_keys(pile: Pile, piece: Piece) -> Set<(Int, Int)> {
  var reached = Set<(Int, Int)>(), waiting: List<Pile> = [copy pile]
  while waiting.pop() is some(next) {
    placed = next.find(piece) else panic("a nudge has lost the piece")
    if reached.has((placed.x, placed.y)) { continue }
    reached.add((placed.x, placed.y))
    waiting.extend(Direction.all.filter_map(direction => nudge(next, piece, direction)))
  }

  reached
}

test "the arrow keys reach a nook under an overhang" {
  pile = layout.stack([
    Place { piece: :tan_suitcase, x: 35, y: 0 },
    Place { piece: :rose_hatbox, x: 70, y: 40 },
    Place { piece: :mint_hatbox, x: 55, y: 70, turns: 3 },
  ])
  expect reached_by_keys(pile, :mint_hatbox).has((95, 0))
}

test "the arrow keys reach both ends of a shelf that has a case in the middle" {
  pile = layout.stack([
    Place { piece: :tan_suitcase, x: -15, y: 0 },
    Place { piece: :mint_hatbox, x: 5, y: 40 },
    Place { piece: :top_hat_box, x: 5, y: 65, turns: 1 },
    Place { piece: :parrot, x: -15, y: 90, turns: 1 },
    Place { piece: :trombone, x: -15, y: 125 },
    Place { piece: :champagne, x: 10, y: 145 },
    Place { piece: :strongbox, x: 60, y: 145, turns: 1 },
  ])
  expect reached_by_keys(pile, :strongbox).has((-15, 145))
}

test "the arrow keys reach every place where a case can rest" (seed: u64) {
  var rng = random.new(seed)
  pile = dropped(List.filled_by(16, _ => Drop {
    piece: Piece.all[rng.below(Piece.all.size)],
    turns: Turns(rng.below(4)),
    is_flipped: false,
    column: u8(rng.below(20)),
  }))

  for placed in pile.cases {
    (rest, group) = (without(pile, placed.piece()), pile.group_of(placed.piece()))
    var places = Set<(Int, Int)>()
    for y in [0] + rest.cases.map(it => it.top()) {
      for x in -25..=125 by 5 {
        var tried = copy rest
        if group.all(it => tried.put(it.case, it.x - placed.x + x, it.y - placed.y + y)) {
          places.add((x, y))
        }
      }
    }

    expect reached_by_keys(pile, placed.piece()) == places
  }
}

test "what a pulled case carried comes straight down, each onto what's below it" {
  pile = pile_of([
    (:tan_suitcase, 0, 0), (:steamer_trunk, 10, 40), (:rose_hatbox, 15, 90), (:mint_hatbox, 65, 90),
  ])
  expect places(pull_out(pile, :steamer_trunk))
    == [(:tan_suitcase, 0, 0), (:rose_hatbox, 15, 40), (:mint_hatbox, 65, 0)]
}

test "what a pulled case carried counts as set down last, in the order that it had" {
  pile = pile_of([
    (:steamer_trunk, -20, 0), (:valise, 25, 50), (:rose_hatbox, -20, 50), (:parrot, 30, 80),
    (:strongbox, -20, 80), (:top_hat_box, 80, 0),
  ])
  expect places(pull_out(pile, :steamer_trunk)) == [
    (:top_hat_box, 80, 0), (:valise, 25, 0), (:rose_hatbox, -20, 0), (:parrot, 30, 30),
    (:strongbox, -20, 30),
  ]
}

test "a case comes down from under an overhang, and isn't put on top of it" {
  pile = pile_of([(:wardrobe, 0, 0), (:trombone, 0, 90), (:sea_chest, 50, 0), (:valise, 55, 40)])
  expect places(pull_out(pile, :sea_chest))
    == [(:wardrobe, 0, 0), (:trombone, 0, 90), (:valise, 55, 0)]
}

test "a case isn't pulled out if what it carries would land across two others" {
  pile =
    pile_of([(:valise, 0, 0), (:rose_hatbox, 45, 0), (:mint_hatbox, 5, 30), (:cabin_trunk, 5, 55)])
  expect pull_out(pile, :mint_hatbox) is none
}

test "a case isn't pulled out if what it carries would miss the deck" {
  (x, is_over_deck) = each((-25, false), (-20, true), (95, true), (100, false))
  pile = pile_of([(:sea_chest, if x < 0 { -25 } else { 55 }, 0), (:top_hat_box, x, 40)])
  expect pull_out(pile, :sea_chest)
    == if is_over_deck { pile_of([(:top_hat_box, x, 0)]) } else { none }
}

test "a case isn't pulled out if one further up would run into a neighbor, or come to lie on it" {
  // The trombone would come down to 30, which is the valise's height and less than the parrot's.
  pile = pile_of([
    (:sea_chest, 0, 0), (:rose_hatbox, 10, 40), (:trombone, 10, 70),
    (each(:parrot, :valise), 75, 0),
  ])
  expect pull_out(pile, :sea_chest) is none
}

test "a case isn't pulled out if one would have to pass through another to reach a nook" {
  // The valise would come down to 25, under the cabin trunk that it's now above.
  pile = pile_of([
    (:wardrobe, -10, 0), (:mint_hatbox, 0, 90), (:valise, 20, 115), (:top_hat_box, 90, 0),
    (:strongbox, 90, 45), (:cabin_trunk, 45, 70),
  ])
  expect pull_out(pile, :wardrobe) is none
  expect places(pull_out(without(pile, :cabin_trunk), :wardrobe)).last() == (:valise, 20, 25)
}

// A slow model of pulling a case out. Each group that rested on it sinks a centimeter at a time
// until its own base lands, and no two cases may overlap at any moment.
fn slowly_pulled_out(pile: Pile, piece: Piece) -> Pile? {
  var cases = pile.cases.filter(it => it.piece() != piece)
  var sinking = cases.filter(it => it.beneath.last() == piece).map(it => it.piece())
  while not sinking.is_empty() {
    for edit it in cases {
      if sinking.any(base => it.is_in_group_of(base)) { it.y -= 1 }
    }

    for it in cases {
      others =
        cases.filter(other => other.piece() != it.piece() and other.span().overlaps(it.span()))
      if others.any(other => other.y < it.top() and it.y < other.top()) { return none }
      if it.y == 0 or others.any(other => other.top() == it.y) {
        sinking.retain(base => base != it.piece())
      }
    }
  }

  var after = Pile()
  for it in cases.sorted_by(it => it.beneath.has(piece)) {
    if not after.put(it.case, it.x, it.y) { return none }
  }

  after
}

test "pulling out a case does the same as lowering what it carried bit by bit" (
  drops: List<Drop>,
  seed: u64,
) {
  for pile in [dropped(drops), jumbled(Piece.all, seed), jumbled(Piece.all.reversed(), seed)] {
    for placed in pile.cases {
      piece = placed.piece()
      expect pull_out(pile, piece) == slowly_pulled_out(pile, piece)
      if pile.group_of(piece).size == 1 { expect pull_out(pile, piece) == without(pile, piece) }
    }
  }
}

test "the same goes for every case in the head porter's piles" {
  for answer in jobs.all.flat_map(job => job.answers) {
    pile = layout.stack(answer)
    for place in answer {
      expect pull_out(pile, place.piece) == slowly_pulled_out(pile, place.piece)
    }
  }
}

test "a case that's dropped away in any pose leaves what taking it off would, in every porter's pile" {
  for job in jobs.all {
    for pile in job.answers.map(it => layout.stack(it)) {
      for placed in pile.cases {
        for pose in 0..8 {
          case = Case.posed(placed.piece(), Turns(pose % 4), pose >= 4)
          expect drop(pile, case, none) == without(pile, placed.piece())
        }
      }
    }
  }

  left = drop(layout.stack(jobs.professor.answers[0]), Case(:steamer_trunk).turned(), none)
  expect places(left) == [(:clock, -5, 0), (:valise, -20, 30)]
}
