// Taking a hint, and what's said about it.
import ./hand
import ./hint
import ./loading
import ./notices
import ./rolling
import ./selection
import ./steps
import ./words

live open_pile = (loading.job_index, loading.stacked)
live shelved = notices.lasting(@open_pile, button: "Undo hint", duration: 0s, on.press: undo_hint())
live none_fits = notices.lasting(loading.so_far)

// Finding a case to add is a search, so that waits until a hint is asked for.
pub live is_offered = not hint.is_finished(loading.so_far)

pub fn take_next() {
  given = hint.next(loading.so_far) else return @none_fits.say(words.none_fits, loading.so_far)
  steps.restack(given.pile)
  selection.select(given.piece)

  // A hint that was refused for another tab's change left nothing to undo.
  if given.shelved.is_empty() or not steps.can_undo {
    @shelved.withdraw()
  } else {
    @shelved.say(words.shelved(given.shelved), (loading.job_index, given.pile))
  }
}

// The notice's button can be pressed in the middle of a drag or a ride.
fn undo_hint() {
  hand.cancel()
  rolling.end_ride()
  steps.undo()
}
