// What Undo and Redo can bring back. Each gives a move, which is made and saved like any other.
import extra/undo
import ./fieldwork { Fieldwork, Move }

pub type Steps { history: undo.History<Fieldwork> }

pub fn Steps.new() -> Steps { Steps { history: undo.History<Fieldwork>.new() } }

pub fn Steps.can_undo(self) -> Bool { @history.can_undo() }

pub fn Steps.can_redo(self) -> Bool { @history.can_redo() }

// Notes what one of the player's moves did. Nothing leads back past one that can't be taken back.
pub fn Steps.record(edit self, before: Fieldwork, after: Fieldwork) {
  if after == before { return }
  if after.can_restore(before) { @history.record(before) } else { @history.clear() }
}

pub fn Steps.undo(edit self, take work: Fieldwork) -> Move? {
  if @history.undo(edit work) { :restore(work) } else { none }
}

pub fn Steps.redo(edit self, take work: Fieldwork) -> Move? {
  if @history.redo(edit work) { :restore(work) } else { none }
}
