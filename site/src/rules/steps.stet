// What Undo and Redo can bring back. Each gives a move, which is made and saved like any other.
import extra/undo
import ./fieldwork { Fieldwork, Move }

pub type Steps { history: undo.History<Fieldwork> }
  claim @history.max_steps > 0

pub fn Steps.new() -> Steps { Steps { history: undo.History<Fieldwork>.new() } }

pub fn Steps.can_undo(self) -> Bool { @history.can_undo() }

pub fn Steps.can_redo(self) -> Bool { @history.can_redo() }

// Notes what one of the player's moves did. Nothing leads back past one that can't be taken back.
pub fn Steps.record(edit self, before: Fieldwork, after: Fieldwork) {
  // A press that changes nothing isn't a step. Anything else ends Redo.
  claim if after == before { identical(self, old self) } else { not @can_redo() }

  // Nothing is left to undo after a night or the reveal.
  claim if after.watched != before.watched or after.phase() != before.phase() { not @can_undo() }

  if after == before { return }
  if after.can_restore(before) { @history.record(before) } else { @history.clear() }
}

pub fn Steps.undo(edit self, take work: Fieldwork) -> Move? {
  if @history.undo(edit work) { :restore(work) } else { none }
}

pub fn Steps.redo(edit self, take work: Fieldwork) -> Move? {
  if @history.redo(edit work) { :restore(work) } else { none }
}

// Undo takes back any change to the telescopes, the drawing or the ticks, and nothing more.
pub proof fn undo_takes_back(steps: Steps, before: Fieldwork, move: Move) {
  require move is :move_telescope(_, _) | :redraw(_) | :call(_, _)
  require before.after(move) != before
  claim identical(made_and_undone(steps, before, move), some(before))
}

fn made_and_undone(take steps: Steps, before: Fieldwork, move: Move) -> Fieldwork? {
  made = before.after(move)
  steps.record(before, made)
  made.after(try steps.undo(made))
}

// Undo followed by Redo leaves the work exactly as it was, whatever the steps are.
pub proof fn redo_follows_undo(steps: Steps, work: Fieldwork) {
  require steps.can_undo()
  claim identical(undone_and_redone(steps, work), some(work))
}

fn undone_and_redone(take steps: Steps, work: Fieldwork) -> Fieldwork? {
  undone = work.after(try steps.undo(work))
  undone.after(try steps.redo(undone))
}
