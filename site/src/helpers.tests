// Ways to build piles for the tests.
import ./luggage { Case, Piece, Turns }
import ./pile { Pile }

// Stacks upright pieces, each with its x and y.
pub fn pile_of(places: [(Piece, Int, Int)]) -> Pile {
  var pile = Pile()
  for (piece, x, y) in places {
    if not pile.put(Case(piece), x, y) { panic("the {piece.title} can't rest there") }
  }

  pile
}

pub data Drop { piece: Piece, turns: Turns, is_flipped: Bool, column: u8 }

// Lets each case fall straight down from above, and leaves out those that can't rest where they
// land.
pub fn dropped(drops: [Drop]) -> Pile {
  var pile = Pile()
  for drop in drops {
    case = Case.posed(drop.piece, drop.turns, drop.is_flipped)
    x = Int(drop.column) % 20 * 5 - 15
    under = pile.cases.filter(other => other.x < x + case.width and x < other.span().to)
    _ = pile.put(case, x, under.map(other => other.top()).max() else 0)
  }

  pile
}
