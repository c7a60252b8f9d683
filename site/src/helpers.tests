// Ways to build piles for the tests, and to read what's said of them.
import random
import ./luggage { Case, Piece, Turns }
import ./pile { Pile }

// Stacks upright pieces, each with its x and y.
pub fn pile_of(places: [(Piece, Int, Int)]) -> Pile {
  var pile = Pile()
  for (piece, x, y) in places {
    if not pile.put(Case(piece), x, y) { panic("the {piece.title} can't rest there") }
  }

  pile
}

pub data Drop { piece: Piece, turns: Turns, is_flipped: Bool, column: u8 }

// Lets each case fall straight down from above, and leaves out those that can't rest where they
// land.
pub fn dropped(drops: [Drop]) -> Pile {
  var pile = Pile()
  for drop in drops {
    case = Case.posed(drop.piece, drop.turns, drop.is_flipped)
    x = Int(drop.column) % 20 * 5 - 15
    under = pile.cases.filter(other => other.x < x + case.width and x < other.span().to)
    _ = pile.put(case, x, under.map(other => other.top()).max() else 0)
  }

  pile
}

// A careless pile of this luggage. Each piece gets two tries at a place.
pub fn jumbled(luggage: [Piece], seed: u64) -> Pile {
  var rng = random.new(seed)
  dropped((luggage + luggage).map(piece => {
    (turns, is_flipped) = (Turns(rng.below(4)), rng.below(2) == 0)
    Drop { piece, turns, is_flipped, column: u8(rng.below(20)) }
  }))
}

// Reads how many cases a sentence is about, as a player would.
pub fn cases_in(sentence: Str) -> Int {
  if sentence.contains("and the case on it") { return 2 }
  1 + sentence.words().list().sum(word => word.to_int() else 0)
}

// What a sentence says of a fall, whether it's told before or after.
pub fn gist(sentence: Str) -> (Text, Text) {
  (group, _) = sentence.replace("will tip", "tipped").cut_text(" tipped ")
  is_level = sentence.ends_with("even moves.") or sentence.ends_with("on the level.")
  (group, if is_level { "level" } else { sentence.cut_text(" at ").1 else panic("no slope") })
}
