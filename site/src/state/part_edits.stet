// What the controls for the parts do, and when they give a notice.
import ../notices
import ../rules/design { Design }
import ../rules/editing { add_part, set_units, swap_model, switch_stage }
import ../rules/leveling { find_levels_no_worse }
import ../rules/parts { Model, Part, Units, sample_figures }
import ../state
import ./selection

pub fn change(id: u8, make_change: fn(edit Part)) {
  at = state.at_rest.position_of(id) else return
  state.change(it => make_change(edit it.parts[at]))
}

pub fn add(model: Model) {
  change_and_level(it => selection.select(add_part(edit it, model)))
}

pub fn remove(id: u8) { state.change(it => it.parts.retain(part => part.id != id)) }

pub fn swap(id: u8, model: Model) {
  at = state.at_rest.position_of(id) else return
  was = copy state.at_rest.parts[at]
  change_and_level(it => swap_model(edit it, at, model))
  if was.figures != sample_figures(was.model) { notices.give(:figures_replaced) }
}

pub fn add_units(id: u8, count: Int) {
  at = state.at_rest.position_of(id) else return
  units = Units.of(state.at_rest.parts[at].units + count) else return
  change_and_level(it => set_units(edit it, at, units))
}

pub fn switch(id: u8, is_on: Bool) {
  at = state.at_rest.position_of(id) else return
  state.change(it => switch_stage(edit it, at, is_on))
}

// Makes a change that may move other parts up or down, and says so if it did.
fn change_and_level(make_change: fn(edit Design)) {
  before = copy state.at_rest.parts
  state.change(make_change)
  if state.at_rest.parts.any(
    now => before.any(was => was.id == now.id and was.level != now.level)
  ) {
    notices.give(:levels_moved)
  }
}

pub fn set_levels() {
  pumps = state.at_rest.parts.filter(part => part.model.kind == :pump)
  if not pumps.is_empty() and pumps.all(pump => not pump.is_on) {
    notices.give(:pumps_off)
    return
  }

  match find_levels_no_worse(state.at_rest) {
    none => notices.give(:no_levels)
    some(found) if found == state.at_rest => notices.give(:levels_kept)
    some(found) => state.change(it => it = found)
  }
}
