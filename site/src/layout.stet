// A pile as a plain list, for writing one down or saving it.
import json { Json }
import ./luggage { Case, Piece, Turns }
import ./pile { Pile }

pub type Centimeters = Int where -1000 <= it <= 1000

pub data Place {
  piece: Piece,
  x: Centimeters,
  y: Centimeters,
  turns: Turns = 0,
  is_flipped: Bool = false,
}

pub Place is Json

// Stacks the cases by the usual rules, and leaves out any that can't rest where the list says.
pub fn stack(places: [Place]) -> Pile {
  claim every case in result.cases {
    any place in places { place.piece == case.piece() }
  }

  var pile = Pile()
  for place in places {
    _ = pile.put(Case.posed(place.piece, place.turns, place.is_flipped), place.x, place.y)
  }

  pile
}

pub fn of(pile: Pile) -> List<Place> {
  pile.cases.map(it => Place {
    piece: it.piece(),
    x: it.x,
    y: it.y,
    turns: it.case.turns,
    is_flipped: it.case.is_flipped,
  })
}
