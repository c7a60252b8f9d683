// Every change to the open job is one step, which is saved at once and can be undone.
import extra/undo { History }
import widgets/toasts
import ./attempt { Attempt }
import ./loading
import ./pile { Pile }
import ./progress
import ./words

// The steps that this tab has taken in one job, and where they've led.
data Trail { history: History<Attempt>, end: Attempt }

var trail_by_job = Map<Int, Trail>()

// Once another tab has changed the job, Undo here would erase its work.
live trail = match @trail_by_job.get(loading.job_index) {
  some(it) if it.end == loading.so_far => it
  else => Trail { history: History<Attempt>.new(), end: loading.so_far }
}

pub live can_undo = @trail.history.can_undo()
pub live can_redo = @trail.history.can_redo()

pub fn restack(next: Pile) {
  take_step(loading.so_far.with_pile(next) else panic("only a case that's still to go is offered"))
}

pub fn settle_trip() { take_step(loading.so_far.gone_back() else return) }

pub fn start_over() { take_step(loading.so_far.started_over() else return) }

fn take_step(take next: Attempt) {
  if next == loading.so_far { return }
  var history = @trail.history
  history.record(copy loading.so_far)
  save(Trail { history, end: next })
}

pub fn undo() {
  var next = @trail
  if next.history.undo(edit next.end) { save(next) }
}

pub fn redo() {
  var next = @trail
  if next.history.redo(edit next.end) { save(next) }
}

// The step is refused if another tab has changed the job without this one's hearing of it.
fn save(take next: Trail) {
  seen = copy loading.so_far
  if progress.replace_attempt(seen, next.end) {
    @trail_by_job[loading.job_index] = next
    return
  }

  is_same_trip = seen.settled == next.end.settled and seen.settled == loading.so_far.settled
  toasts.show(words.changed_elsewhere(is_same_trip))
}
