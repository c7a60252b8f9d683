// Taking a hint, and the notice of the cases that it sent back to the shelf.
import widgets/toasts
import ./attempt { Attempt }
import ./hand
import ./hint { Hint }
import ./loading
import ./rolling
import ./words

data Notice { job_index: Int, given: Hint }

var notice: Notice? = none

// How the job stood when a hint found no case to add.
var stuck_at: Attempt? = none

// Finding a case to add is a search, so that waits until a hint is asked for.
pub live is_offered = not hint.is_finished(loading.so_far)

pub fn take_next() {
  given = hint.next(loading.so_far) else {
    @stuck_at = loading.so_far
    return
  }

  loading.restack(given.pile)
  loading.select(given.piece)
  @notice = if given.shelved.is_empty() {
    none
  } else {
    Notice { job_index: loading.job_index, given }
  }
}

// A toast with a button goes when the task that showed it is stopped, and no other kind does.
task show_notice {
  restart on @notice, loading.job_index, loading.stacked

  it = copy (@notice else return)
  if is_last_step(it) {
    text = words.shelved(it.given.shelved)
    if await toasts.show_with_button(text, "Undo hint", duration: 0s) { undo_hint() }
  }

  @notice = none
}

// It's said just once however often it's asked, and only for as long as it's true.
task say_none_fits {
  restart on @stuck_at, loading.so_far

  if @stuck_at == loading.so_far {
    _ = await toasts.show_with_button("No case can be added so that the pile arrives whole.", "OK")
  }

  @stuck_at = none
}

// A hint that was refused for another tab's change left nothing to undo.
fn is_last_step(it: Notice) -> Bool {
  it.job_index == loading.job_index and it.given.pile == loading.stacked and loading.can_undo
}

// The notice's button can be pressed in the middle of a drag or a ride.
fn undo_hint() {
  hand.let_go()
  rolling.come_back()
  loading.step_back()
}
