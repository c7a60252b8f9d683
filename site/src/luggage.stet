// The guests' luggage, and how a case is turned. Lengths are in centimeters.

pub type Length = Int where 1 <= it <= 200
pub type Kilograms = Int where 1 <= it <= 100
pub type Turns = Int where 0 <= it <= 3

// Each piece is measured as it stands upright. Its weight sits `across` from its left side and `up`
// from its bottom.
pub table Piece | title: Str | width: Length | height: Length | kg: Kilograms | across: Length
    | up: Length | contents: Str {
  steamer_trunk | "Steamer trunk"     | 90  | 50  | 38 | 28 | 17 | "Encyclopedias, all at one end."
  wardrobe      | "Wardrobe trunk"    | 50  | 90  | 30 | 30 | 64 | "Fur coats, hung from the top."
  sea_chest     | "Sea chest"         | 70  | 40  | 32 | 52 | 13 | "The Admiral won't travel without his anchor."
  cabin_trunk   | "Cabin trunk"       | 75  | 35  | 18 | 46 | 22 | "Silk underneath, and shoes on top."
  tan_suitcase  | "Tan suitcase"      | 60  | 40  | 14 | 20 | 26 | "Packed in a great hurry."
  red_suitcase  | "Red suitcase"      | 55  | 35  | 11 | 38 | 14 | "A typewriter and one shirt."
  valise        | "Valise"            | 45  | 30  | 8  | 15 | 12 | "Love letters, by the pound."
  rose_hatbox   | "Rose hatbox"       | 40  | 30  | 3  | 20 | 18 | "Mostly ostrich feathers."
  mint_hatbox   | "Mint hatbox"       | 35  | 25  | 4  | 23 | 11 | "A bonnet with a bowl of wax fruit."
  top_hat_box   | "Top hat box"       | 25  | 45  | 5  | 12 | 31 | "One top hat, with the rabbit still in it."
  black_hatbox  | "Black hatbox"      | 35  | 30  | 26 | 11 | 11 | "That isn't a hat. That's a cannonball."
  champagne     | "Champagne crate"   | 50  | 35  | 22 | 32 | 13 | "Somebody has drunk one side."
  clock         | "Grandfather clock" | 30  | 110 | 24 | 15 | 84 | "All the brass is behind its face."
  trombone      | "Trombone case"     | 100 | 20  | 9  | 26 | 10 | "The bell end is the heavy end."
  hamper        | "Picnic hamper"     | 55  | 30  | 10 | 18 | 13 | "A whole ham, and some very light meringues."
  strongbox     | "Strongbox"         | 30  | 25  | 45 | 18 | 10 | "The Duchess's everyday jewels."
  parrot        | "Parrot cage"       | 35  | 50  | 6  | 21 | 30 | "He has opinions about your stacking."
}

claim every piece: Piece { piece.across < piece.width and piece.up < piece.height }

// A piece, turned some way. To draw it, mirror it if `is_flipped` and then turn it clockwise. The
// measurements are of the case as it lies now.
pub type Case {
  pub readonly piece: Piece,
  pub readonly turns: Turns,
  pub readonly is_flipped: Bool,
  pub readonly width: Length,
  pub readonly height: Length,
  pub readonly kg: Kilograms,
  pub readonly across: Length,
  pub readonly up: Length,
}
  // However a case is turned, its weight is inside it.
  claim @across < @width and @up < @height
  // Its weight and its size are the piece's.
  claim @kg == @piece.kg
  claim (@width, @height)
    == if @turns % 2 == 0 { (@piece.width, @piece.height) } else { (@piece.height, @piece.width) }
  // Its weight sits where the piece's own does, once that's been mirrored and turned.
  claim (@across, @up) == weight_in_pose(@piece, @turns, @is_flipped)

// Each quarter turn clockwise brings the next side to the bottom: right, top and then left.
spec fn weight_in_pose(piece: Piece, turns: Turns, is_flipped: Bool) -> (Int, Int) {
  left = if is_flipped { piece.width - piece.across } else { piece.across }
  (right, bottom, top) = (piece.width - left, piece.up, piece.height - piece.up)
  match turns {
    0 => (left, bottom)
    1 => (bottom, right)
    2 => (right, top)
    else => (top, left)
  }
}

pub fn Case.new(piece: Piece) -> Case {
  Case {
    piece,
    turns: 0,
    is_flipped: false,
    width: piece.width,
    height: piece.height,
    kg: piece.kg,
    across: piece.across,
    up: piece.up,
  }
}

pub fn Case.posed(piece: Piece, turns: Turns, is_flipped: Bool) -> Case {
  var case = if is_flipped { Case(piece).flipped() } else { Case(piece) }
  for _ in 0..turns { case = case.turned() }
  case
}

// Gives the case a quarter turn clockwise, so that its bottom becomes its left side.
pub fn Case.turned(self) -> Case {
  claim (result.piece, result.turns, result.is_flipped) == (@piece, (@turns + 1) % 4, @is_flipped)

  Case {
    ..self,
    turns: (@turns + 1) % 4,
    width: @height,
    height: @width,
    across: @up,
    up: @width - @across,
  }
}

// Swings the case round, so that its left and right ends change places.
pub fn Case.flipped(self) -> Case {
  claim (result.piece, result.across, result.up) == (@piece, @width - @across, @up)

  Case { ..self, turns: (4 - @turns) % 4, is_flipped: not @is_flipped, across: @width - @across }
}

pub proof fn turning_comes_full_circle(case: Case) {
  claim case.turned().turned().turned().turned() == case
  claim case.flipped().flipped() == case
}
