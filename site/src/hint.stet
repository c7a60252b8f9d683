// The head porter's help, one case at a time.
import ./jobs { Job }
import ./layout
import ./luggage { Piece }
import ./pile { Pile }

// `shelved` lists the pieces that had to come off the cart.
pub data Hint { piece: Piece, pile: Pile, shelved: List<Piece> }

// Puts the next case where the head porter would, and keeps whichever others can stay where they
// are. It's none once the pile is his.
pub fn next(pile: Pile, job: Job) -> Hint? {
  // It lists every piece that leaves the cart, and no other.
  claim if result is some(given) {
    every piece: Piece {
      given.shelved.has(piece) == (pile.has(piece) and not given.pile.has(piece))
    }
  }

  places = layout.of(pile)
  at = try job.answers[0].find_where(place => not places.has(place))
  hinted = layout.stack(job.answers[0][..at + 1] + places)
  shelved = pile.cases.map(it => it.piece()).filter(piece => not hinted.has(piece))
  Hint { piece: job.answers[0][at].piece, pile: hinted, shelved }
}
