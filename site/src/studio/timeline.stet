// What Undo and Redo should do, for the bench's claims to refer to. None of this file is ever run.
import extra/undo
import ../shaping/lump { Lump }

// A lump, with the steps that lie behind it and ahead of it.
pub data Timeline { now: Lump, history: undo.History<Lump> }

// A move that ends with this lump is one step, unless it changed nothing.
pub fn Timeline.then(self, next: Lump) -> Timeline {
  var history = @history
  if @now != next { history.record(@now) }
  Timeline { now: next, history }
}

pub fn Timeline.undone(self) -> Timeline {
  var now = @now, history = @history
  _ = history.undo(edit now)
  Timeline { now, history }
}

pub fn Timeline.redone(self) -> Timeline {
  var now = @now, history = @history
  _ = history.redo(edit now)
  Timeline { now, history }
}

pub proof fn undo_takes_back_a_move(line: Timeline, next: Lump) {
  require line.history.max_steps > 0 and line.now != next
  claim identical(line.then(next).undone().now, line.now)

  // Redo can't leap to a lump that the move has left behind.
  claim identical(line.then(next).redone(), line.then(next))
}

// With no step to take, they do nothing.
pub proof fn undo_and_redo_cancel_out(line: Timeline) {
  claim identical(
    if line.history.can_undo() { line.undone().redone() } else { line.undone() },
    line,
  )
  claim identical(
    if line.history.can_redo() { line.redone().undone() } else { line.redone() },
    line,
  )
}
