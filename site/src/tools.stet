// What the tiles, the buttons and the keys do to the pile.
import widgets/toasts
import ./loading
import ./luggage { Case, Piece }
import ./moves { Direction }
import ./notices
import ./pile { Pile }
import ./selection
import ./steps
import ./words

// Selects a piece, and first loads it if it's still waiting.
pub fn pick(piece: Piece) {
  if not loading.stacked.has(piece) {
    steps.restack(moves.load(loading.stacked, piece) else return toasts.show(words.no_room(piece)))
  }

  selection.select(piece)
}

pub fn turn() {
  case = selection.on_cart?.case else return
  steps.restack(moves.repose(loading.stacked, turn_to_fit(case)) else return)
}

// Gives a case a quarter turn, or says that the pile has no room for one and gives it a half turn.
pub fn turn_to_fit(case: Case) -> Case {
  quarter = case.turned()
  if not loading.stacked.has(case.piece) or moves.repose(loading.stacked, quarter) is not none {
    return quarter
  }

  // A half turn always fits, and without it this case would be stuck one way up.
  toasts.show(words.half_turn)
  quarter.turned()
}

pub fn flip() {
  case = selection.on_cart?.case else return
  steps.restack(moves.repose(loading.stacked, case.flipped()) else return)
}

pub fn nudge(direction: Direction) {
  placed = selection.on_cart else return
  steps.restack(moves.nudge(loading.stacked, placed.piece(), direction) else return)
}

pub fn unload() {
  placed = selection.on_cart else return
  steps.restack(moves.without(loading.stacked, placed.piece()))
}

live wedged = notices.lasting(loading.so_far)

pub fn pull_out() {
  piece = selection.on_cart?.piece() else return
  if moves.pull_out(loading.stacked, piece) is some(next) {
    steps.restack(next)
  } else {
    @wedged.say(words.wedged(piece), loading.so_far)
  }
}

pub fn clear() { steps.restack(Pile()) }

// Levels the cart and drops the selection.
pub fn relax() {
  selection.select(none)
  loading.try_slope(0)
}
