// What may be stacked where. An x is in centimeters from the back of the deck, where the porter
// stands, and a y is in centimeters above the deck.
import ./luggage { Case, Piece }

part proofs/pile

pub const deck_length = 100
pub const overhang = 25
pub const headroom = 190

// `beneath` lists the pieces that bear this case's weight, from the deck upward. `foot` is the part
// of its bottom that touches what it rests on.
pub data Placed { case: Case, x: Int, y: Int, beneath: List<Piece>, foot: Span }
pub data Span { from: Int, to: Int }

const deck = Span { from: 0, to: deck_length }

pub fn Span.overlaps(self, other: Span) -> Bool { @from < other.to and other.from < @to }

fn Span.shared_with(self, other: Span) -> Span {
  Span { from: max(@from, other.from), to: min(@to, other.to) }
}

pub fn Placed.piece(self) -> Piece { @case.piece }
pub fn Placed.top(self) -> Int { @y + @case.height }
pub fn Placed.span(self) -> Span { Span { from: @x, to: @x + @case.width } }
pub fn Placed.weight_x(self) -> Int { @x + @case.across }
pub fn Placed.weight_y(self) -> Int { @y + @case.up }

// A piece's group is the piece itself and everything that it carries.
pub fn Placed.is_in_group_of(self, base: Piece) -> Bool { @piece() == base or @beneath.has(base) }

fn Placed.is_in_bounds(self) -> Bool {
  -overhang <= @x and @span().to <= deck_length + overhang and 0 <= @y and @top() <= headroom
}

fn Placed.rests_on_deck(self) -> Bool {
  @y == 0 and @span().overlaps(deck) and @beneath.is_empty() and @foot == @span().shared_with(deck)
}

pub spec fn Placed.rests_on(self, below: Placed) -> Bool {
  @y == below.top()
    and @span().overlaps(below.span())
    and @beneath == below.beneath + [below.piece()]
    and @foot == @span().shared_with(below.span())
}

// There's air between this case and the one below, unless that's the one that it rests on.
fn Placed.is_above(self, below: Placed) -> Bool {
  @y > below.top() or (@y == below.top() and @beneath.last() == below.piece())
}

fn are_clear(a: Placed, b: Placed) -> Bool {
  not a.span().overlaps(b.span()) or a.is_above(b) or b.is_above(a)
}

pub type Pile { pub readonly cases: List<Placed> }
  claim every case in @cases { case.is_in_bounds() }
  // Each case rests on the deck or on another case.
  claim every case in @cases {
    case.rests_on_deck() or (any below in @cases { case.rests_on(below) })
  }
  // No piece is aboard twice, no two cases overlap, and no case lies across two others.
  claim every j in 0..@cases.size {
    every i in 0..j {
      @cases[i].piece() != @cases[j].piece() and are_clear(@cases[i], @cases[j])
    }
  }
  // A case always comes later in the list than those that bear it, so a group's base is its first.
  claim every j in 0..@cases.size {
    every i in 0..j { not @cases[i].beneath.has(@cases[j].piece()) }
  }
  // Whatever a case carries is above it.
  claim every base in @cases {
    every case in @cases {
      if case.is_in_group_of(base.piece()) { base.y <= case.y }
    }
  }

pub fn Pile.new() -> Pile { Pile { cases: [] } }

pub fn Pile.find(self, piece: Piece) -> Placed? {
  @cases.first_where(case => case.piece() == piece)
}

pub fn Pile.has(self, piece: Piece) -> Bool {
  claim result == any case in @cases { case.case.piece == piece }

  @cases.any(case => case.piece() == piece)
}

pub fn Pile.group_of(self, base: Piece) -> List<Placed> {
  @cases.filter(case => case.is_in_group_of(base))
}

// The rules of stacking, in plain coordinates. These share no helper with the code.
spec fn is_in_line(case: Case, x: Int, other: Placed) -> Bool {
  x < other.x + other.case.width and other.x < x + case.width
}

spec fn lies_on(case: Case, x: Int, y: Int, other: Placed) -> Bool {
  is_in_line(case, x, other) and y == other.y + other.case.height
}

// The case is within the limits, and on the deck or on just one case. It's clear of all the others,
// and doesn't prop one up.
spec fn can_rest(cases: [Placed], case: Case, x: Int, y: Int) -> Bool {
  -25 <= x
    and x + case.width <= 125
    and 0 <= y
    and y + case.height <= 190
    and (if y == 0 {
      x < 100 and x + case.width > 0
    } else {
      any other in cases { lies_on(case, x, y, other) }
    })
    and (every one in cases {
      every other in cases {
        if lies_on(case, x, y, one) and lies_on(case, x, y, other) { one == other }
      }
    })
    and (every other in cases {
      other.case.piece != case.piece
        and (not is_in_line(case, x, other)
          or y >= other.y + other.case.height
          or y + case.height < other.y)
    })
}

// Sets a case down with its bottom left corner at x and y. Returns false if it can't rest there.
pub fn Pile.put(edit self, case: Case, x: Int, y: Int) -> Bool {
  claim result == can_rest(old @cases, case, x, y)
  claim if not result { identical(self, old self) }
  claim if result {
    @cases.last() is some(added)
      and @cases == old @cases + [added]
      and (added.case, added.x, added.y) == (case, x, y)
  }

  if @has(case.piece) { return false }

  // A piece that isn't aboard bears no case, so it can go last in the list.
  prove every other in @cases { not other.is_in_group_of(case.piece) } by {
    if other.is_in_group_of(case.piece) { its_base_is_aboard(self, other, case.piece) }
  }

  placed = @seat(case, x, y) else return false
  if not placed.is_in_bounds() or not @cases.all(other => are_clear(other, placed)) { return false }
  @cases.push(placed)
  true
}

// Finds what a case would rest on, without asking whether there's room for it.
fn Pile.seat(self, case: Case, x: Int, y: Int) -> Placed? {
  span = Span { from: x, to: x + case.width }
  if y == 0 {
    if not span.overlaps(deck) { return none }
    return Placed { case, x, y, beneath: [], foot: span.shared_with(deck) }
  }

  below = try @cases.first_where(other => other.top() == y and span.overlaps(other.span()))
  Placed {
    case,
    x,
    y,
    beneath: below.beneath + [below.piece()],
    foot: span.shared_with(below.span()),
  }
}

// Takes off a piece with everything that it carries, and returns those cases.
pub fn Pile.take_group(edit self, base: Piece) -> List<Placed> {
  claim result == (old self).group_of(base)
  claim @cases == (old @cases).filter(case => not case.is_in_group_of(base))

  group = @group_of(base)
  @cases.retain(case => not case.is_in_group_of(base))
  group
}
