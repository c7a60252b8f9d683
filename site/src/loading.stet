// The job that's open, and the pile that the player is building for it.
import extra/undo
import widgets/toasts
import ./attempt { Attempt }
import ./jobs
import ./luggage { Case, Piece }
import ./moves { Direction }
import ./notices
import ./pile { Pile }
import ./progress
import ./words

pub var job_index = progress.last_job_index()
pub live job = jobs.all[@job_index]

// This is what's saved and not a copy, so every tab shows the same trips and the same pile.
pub live so_far = progress.attempt_at(@job)
pub live stacked = @so_far.pile
pub var chosen: Piece? = none
pub var trial_slope = 0

// The steps that this tab has taken in one job, and where they've led.
data Trail { history: undo.History<Attempt>, end: Attempt }

var trail_by_job = Map<Int, Trail>()

// Once another tab has changed the job, Undo here would erase its work.
live trail = match @trail_by_job.get(@job_index) {
  some(it) if it.end == @so_far => it
  else => Trail { history: undo.History<Attempt>.new(), end: @so_far }
}

// The case that the tools work on. Only one that's aboard can be selected.
pub live selected = if @chosen is some(piece) { @stacked.find(piece) } else { none }
pub live can_undo = @trail.history.can_undo()
pub live can_redo = @trail.history.can_redo()

pub fn open(index: Int) {
  @job_index = index
  relax()
  progress.note_open(@job)
}

pub fn restack(next: Pile) {
  take_step(@so_far.with_pile(next) else panic("only a case that's still to go is offered"))
}

pub fn go_back() { take_step(@so_far.gone_back() else return) }

pub fn start_over() { take_step(@so_far.started_over() else return) }

// Makes a change, as one step that can be undone.
fn take_step(take next: Attempt) {
  if next == @so_far { return }
  var history = @trail.history
  history.record(copy @so_far)
  save(Trail { history, end: next })
}

pub fn step_back() {
  var next = @trail
  if next.history.undo(edit next.end) { save(next) }
}

pub fn step_forward() {
  var next = @trail
  if next.history.redo(edit next.end) { save(next) }
}

fn save(take next: Trail) {
  seen = copy @so_far
  if progress.replace_attempt(seen, next.end) {
    @trail_by_job[@job_index] = next
    return
  }

  is_same_trip = seen.settled == next.end.settled and seen.settled == @so_far.settled
  toasts.show(words.changed_elsewhere(is_same_trip))
}

// Tilts the cart where it stands, to see how the pile takes it.
pub fn try_slope(slope: Int) { @trial_slope = slope }

// Levels the cart and drops the selection.
pub fn relax() {
  @chosen = none
  @trial_slope = 0
}

pub fn select(piece: Piece?) { @chosen = piece }

// Selects a piece, and first loads it if it's still waiting.
pub fn pick(piece: Piece) {
  if not @stacked.has(piece) {
    restack(moves.load(@stacked, piece) else return toasts.show(words.no_room(piece)))
  }

  select(piece)
}

pub fn turn() {
  case = @selected?.case else return
  restack(moves.repose(@stacked, turn_to_fit(case)) else return)
}

// Gives a case a quarter turn, or says that the pile has no room for one and gives it a half turn.
pub fn turn_to_fit(case: Case) -> Case {
  quarter = case.turned()
  if not @stacked.has(case.piece) or moves.repose(@stacked, quarter) is not none { return quarter }

  // A half turn always fits, and without it this case would be stuck one way up.
  toasts.show(words.half_turn)
  quarter.turned()
}

pub fn flip() {
  case = @selected?.case else return
  restack(moves.repose(@stacked, case.flipped()) else return)
}

pub fn nudge(direction: Direction) {
  placed = @selected else return
  restack(moves.nudge(@stacked, placed.piece(), direction) else return)
}

pub fn unload() {
  placed = @selected else return
  restack(moves.without(@stacked, placed.piece()))
}

live wedged = notices.lasting(@so_far)

pub fn pull_out() {
  piece = @selected?.piece() else return
  if moves.pull_out(@stacked, piece) is some(next) {
    restack(next)
  } else {
    @wedged.say(words.wedged(piece), @so_far)
  }
}

pub fn clear() { restack(Pile()) }
