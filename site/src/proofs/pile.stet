// What follows from Pile's claims.
part of pile

// A group is closed under resting: a case is in it just when it's the base, or rests on a member.
pub proof fn groups_follow_what_rests_on_what(pile: Pile, base: Piece) {
  claim every case in pile.cases {
    if case.y == 0 { case.is_in_group_of(base) == (case.piece() == base) }
  }

  claim every case in pile.cases {
    every below in pile.cases {
      if case.y == below.top() and case.span().overlaps(below.span()) {
        case.is_in_group_of(base) == (case.piece() == base or below.is_in_group_of(base))
      }
    }
  }
}

proof fn its_base_is_aboard(pile: Pile, case: Placed, piece: Piece) {
  require pile.cases.has(case) and case.is_in_group_of(piece)
  claim any base in pile.cases { base.case.piece == piece }
  decreases case.beneath.size

  if case.piece() != piece
      and pile.cases.first_where(other => case.rests_on(other)) is some(below) {
    its_base_is_aboard(pile, below, piece)
  }
}

// What a player would see, without the helpers that the code and the type's claims have in common.
pub proof fn is_soundly_stacked(pile: Pile, it: Placed) {
  require pile.cases.has(it)

  claim -25 <= it.x and it.x + it.case.width <= 125 and 0 <= it.y and it.y + it.case.height <= 190

  // Nothing else is where it is.
  claim every other in pile.cases {
    if other != it and is_in_line(it.case, it.x, other) {
      it.y >= other.y + other.case.height or other.y >= it.y + it.case.height
    }
  }

  // Its foot is all of its bottom that touches the deck, or the one case that it lies on.
  claim if it.y == 0 {
    it.foot == Span { from: max(it.x, 0), to: min(it.x + it.case.width, 100) }
  }

  claim it.foot.from < it.foot.to
  claim it.y == 0 or (any below in pile.cases { lies_on(it.case, it.x, it.y, below) })
  claim every below in pile.cases {
    if lies_on(it.case, it.x, it.y, below) {
      it.beneath == below.beneath + [below.case.piece]
        and it.foot.from == max(it.x, below.x)
        and it.foot.to == min(it.x + it.case.width, below.x + below.case.width)
    }
  }
}
