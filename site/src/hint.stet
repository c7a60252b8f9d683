// The head porter's help, one case at a time.
import ./jobs { Job }
import ./layout
import ./luggage { Piece }
import ./pile { Pile }

pub data Hint { piece: Piece, pile: Pile }

// Puts the next case where the head porter would, and keeps whichever others can stay where they
// are. It's none once the pile is his.
pub fn next(pile: Pile, job: Job) -> Hint? {
  places = layout.of(pile)
  at = try job.answer.find_where(place => not places.has(place))
  Hint { piece: job.answer[at].piece, pile: layout.stack(job.answer[..at + 1] + places) }
}
