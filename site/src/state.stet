// The design that's being worked on. It lives in the history, and the browser's storage is only
// read when the page opens or another tab writes to it.
import storage
import ./rules/design { Design }
import ./rules/history { History }
import ./rules/samples { Sample }
import ./state/held_part

live saved = storage.slot("design", Sample.grow_out.design(), on.outside_change: follow_other_tab())
var history = History(@saved.value)

pub live is_unreadable = @saved.is_unreadable
pub live can_undo = @history.can_undo()
pub live can_redo = @history.can_redo()

// The page shows `current`, which only differs from `at_rest` while a part is being dragged.
pub live at_rest: Design = @history.present
pub live current: Design = held_part.as_if_dropped(@at_rest)

fn follow_other_tab() { @history.follow(@saved.value) }

// Every step that's taken in this tab goes through here, so that it's saved.
fn take_step(step: fn(edit History)) {
  step(edit @history)
  @saved.set(@history.present)
}

pub fn change(make_change: fn(edit Design)) {
  var next = copy @at_rest
  make_change(edit next)
  take_step(it => it.change(next))
}

// Undo can bring back the design that this replaces, until the page is left.
pub fn replace_own_work(design: Design) { take_step(it => it.replace(design)) }

pub fn undo() {
  if @can_undo { take_step(it => it.undo()) }
}

pub fn redo() {
  if @can_redo { take_step(it => it.redo()) }
}
