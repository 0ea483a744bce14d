// Opens a sample or a link in place of the loop that's there.
import widgets/dialog
import ../rules/design { Design, Plan }
import ../rules/samples { Sample }
import ../state
import ./selection

// Only one design is kept, so this asks before it replaces someone's own work.
pub action open(design: Design) {
  queue if running

  is_own_work = state.at_rest != design and not is_sample(state.at_rest)
  detail = "Undo can bring yours back, but only until you leave this page."
  if is_own_work
      and not await dialog.confirm("Replace your loop?", detail: detail, accept: "Replace") {
    return
  }

  if is_own_work { state.replace_own_work(design) } else { state.change(it => it = design) }
  selection.select(none)
}

// A sample that was saved before there were plans has none.
fn is_sample(design: Design) -> Bool {
  Sample.all.any(sample => {
    design == sample.design() or design == Design { ..sample.design(), plan: Plan {} }
  })
}
