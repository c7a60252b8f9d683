// The case that the player has selected.
import ./loading
import ./luggage { Piece }
import ./pile { Placed }

// It stays selected while it's off the cart, so that it can be in hand, or come back by Undo.
pub var anywhere: Piece? = none

// The same case, only while it's aboard. This is the one that the tools work on.
pub live on_cart: Placed? = if @anywhere is some(piece) {
  loading.stacked.find(piece)
} else {
  none
}

pub fn select(piece: Piece?) { @anywhere = piece }
