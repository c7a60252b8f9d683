import ./helpers { Drop, dropped, pile_of }

fn accepts(pile: Pile, piece: Piece, x: Int, y: Int) -> Bool {
  var trial = copy pile
  trial.put(Case(piece), x, y)
}

fn pieces(cases: [Placed]) -> List<Piece> { cases.map(case => case.piece()) }

test "a case needs the deck or a case right under it" {
  pile = pile_of([(:sea_chest, 0, 0)])
  expect accepts(pile, :valise, 70, 0) and accepts(pile, :valise, 65, 40)
  expect not accepts(pile, :valise, 70, 40)
  expect not accepts(pile, :valise, 10, 45)
  expect not accepts(pile, :top_hat_box, 100, 0)
}

test "cases can't overlap, and a piece can't be loaded twice" {
  pile = pile_of([(:sea_chest, 0, 0)])
  expect not accepts(pile, :valise, 65, 0)
  expect not accepts(pile, :sea_chest, 0, 40)
}

test "a case can't lie across two of the same height" {
  pile = pile_of([(:valise, 0, 0), (:rose_hatbox, 50, 0)])
  expect accepts(pile, :champagne, 0, 30)
  expect not accepts(pile, :champagne, 5, 30)
}

test "a case may be tucked under an overhang, but not so as to prop it up" {
  pile = pile_of([(:valise, 0, 0), (:trombone, 0, 30)])
  expect accepts(pile, :mint_hatbox, 60, 0)
  expect not accepts(pile, :rose_hatbox, 60, 0)
}

test "the load keeps within the overhang and the headroom" {
  expect accepts(Pile(), :valise, -25, 0) and not accepts(Pile(), :valise, -30, 0)
  expect accepts(Pile(), :valise, 80, 0) and not accepts(Pile(), :valise, 85, 0)
  tall = pile_of([(:steamer_trunk, 0, 0), (:clock, 30, 50)])
  expect accepts(tall, :valise, 20, 160) and not accepts(tall, :champagne, 20, 160)
}

test "a group comes off together, and its neighbors stay" {
  var pile = pile_of([
    (:steamer_trunk, 0, 0), (:valise, 0, 50), (:champagne, 45, 50), (:parrot, 0, 80),
    (:strongbox, 0, 130),
  ])
  expect pieces(pile.take_group(:valise)) == [:valise, :parrot, :strongbox]
  expect pieces(pile.cases) == [:steamer_trunk, :champagne]
}

test "any pile can be stacked again in the order of its list" (drops: List<Drop>, taken: Piece) {
  var pile = dropped(drops), again = Pile()
  _ = pile.take_group(taken)
  for placed in pile.cases { expect again.put(placed.case, placed.x, placed.y) }
  expect again == pile
}
