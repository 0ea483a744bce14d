// The loops that one tab can go back and forth between.
import ./design { Design }

// Undo takes the last of `past`, and Redo the last of `future`. `replaced` has the loops that the
// page has promised to bring back.
pub type History {
  past: List<Design> = [],
  pub readonly present: Design,
  future: List<Design> = [],
  replaced: List<Design> = [],
}
  claim every design in @replaced {
    @past.has(design) or @present == design or @future.has(design)
  }

pub fn History.new(present: Design) -> History { History { present } }

pub fn History.can_undo(self) -> Bool { not @past.is_empty() }

pub fn History.can_redo(self) -> Bool { not @future.is_empty() }

// Takes a change that was made in this tab.
pub fn History.change(edit self, next: Design) {
  claim @present == next and @replaced == old @replaced
  claim next == old @present or every design in @replaced { @past.has(design) }

  if next == @present { return }
  @step_to(next)
  @future.clear()
}

// The same, for a change that the page has promised can be undone until it's left.
pub fn History.replace(edit self, next: Design) {
  claim @present == next and @replaced == old @replaced + [old @present]

  @replaced.push(copy @present)
  @change(next)
}

// Takes a change from another tab. Undo would erase that, so the history starts again, unless
// there's a promise to keep. Then the change is a step like any other, but Redo keeps what it had.
pub fn History.follow(edit self, next: Design) {
  claim @present == next and @replaced == old @replaced
  claim next == old @present or every design in @replaced { @past.has(design) }
  claim @replaced.is_empty() or @future == old @future

  if @replaced.is_empty() { self = History(next) } else if next != @present { @step_to(next) }
}

fn History.step_to(edit self, next: Design) {
  @past.push(replace(edit @present, next))

  // Any replaced loop that has been undone past becomes the oldest step.
  @past = @replaced.filter(design => not @past.has(design)) + @past
}

// Every loop that the history holds, from the oldest to the last that Redo leads to.
spec fn History.timeline(self) -> [Design] { @past + [@present] + @future.reversed() }

// Undo and Redo only move along the timeline, so each restores all that the other took away.
pub fn History.undo(edit self) {
  claim @timeline() == old @timeline() and @replaced == old @replaced
  claim @past.size == max(old @past.size - 1, 0)

  earlier = @past.pop() else return
  @future.push(replace(edit @present, earlier))
}

pub fn History.redo(edit self) {
  claim @timeline() == old @timeline() and @replaced == old @replaced
  claim @future.size == max(old @future.size - 1, 0)

  later = @future.pop() else return
  @past.push(replace(edit @present, later))
}
