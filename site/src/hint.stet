// The head porter's help, one case at a time.
import ./attempt { Attempt }
import ./forecast
import ./jobs { Job }
import ./layout { Place }
import ./luggage { Piece }
import ./moves
import ./pile { Pile }

// `piece` is the one that was set down, if any, and `shelved` lists those that came off the cart.
pub data Hint { piece: Piece?, pile: Pile, shelved: List<Piece> }

// It's none once the pile is the head porter's, or if he's no guide and no case can be added.
pub fn next(so_far: Attempt) -> Hint? {
  // It lists every piece that leaves the cart, and no other.
  claim if result is some(given) {
    every piece: Piece {
      given.shelved.has(piece) == (so_far.pile.has(piece) and not given.pile.has(piece))
    }
  }

  // Without him, it adds one waiting case and moves no other, and the pile then arrives whole.
  claim if answer_for(so_far) is none and result is some(given) { adds_safely(so_far, given) }

  if answer_for(so_far) is some(answer) { follow(so_far.pile, answer) } else { add_largest(so_far) }
}

spec fn adds_safely(so_far: Attempt, given: Hint) -> Bool {
  given.piece is some(piece)
    and so_far.waiting().has(piece)
    and moves.is_one_more(so_far.pile, given.pile, piece)
    and given.shelved.is_empty()
    and forecast.of(given.pile, so_far.job) is :arrives(_, _)
}

// The pile is just the head porter's for this trip.
pub fn is_finished(so_far: Attempt) -> Bool {
  answer_for(so_far) is some(answer) and follow(so_far.pile, answer) is none
}

// His pile for the trip that he starts with just the cases that are still to go.
fn answer_for(so_far: Attempt) -> List<Place>? {
  for at, answer in so_far.job.answers {
    his = so_far.job.answers[at..].flat_map(places => places.map(place => place.piece))
    if so_far.job.luggage.all(piece => his.has(piece) == so_far.is_to_go(piece)) { return answer }
  }

  none
}

// Puts the next case where the head porter would, and keeps whichever others can stay where they
// are. Once all of his are in place, it takes off those that he leaves for later.
fn follow(pile: Pile, answer: [Place]) -> Hint? {
  places = layout.of(pile)
  missing = answer.find_where(place => not places.has(place))
  if missing is none and places.size == answer.size { return none }
  hinted = layout.stack(if missing is some(at) { answer[..at + 1] + places } else { answer })
  shelved = pile.cases.map(it => it.piece()).filter(it => not hinted.has(it))
  Hint { piece: missing.map(at => answer[at].piece), pile: hinted, shelved }
}

// The sort is stable, so equal areas stay in shelf order.
fn add_largest(so_far: Attempt) -> Hint? {
  claim if result is some(given) { adds_safely(so_far, given) }

  for piece in so_far.waiting().sorted_by(it => -Int(it.width) * it.height) {
    if safest(moves.ways_to_add(so_far.pile, piece), so_far.job) is some(pile) {
      return Hint { piece, pile, shelved: [] }
    }
  }

  none
}

// Of the piles that arrive whole, the first that has the most slope to spare.
fn safest(piles: [Pile], job: Job) -> Pile? {
  claim if result is some(best) { piles.has(best) and forecast.of(best, job) is :arrives(_, _) }

  var best: Pile? = none, most = -1
  for pile in piles {
    if forecast.of(pile, job) is :arrives(_, spare) and spare > most {
      (best, most) = (pile, spare)
    }
  }

  best
}
