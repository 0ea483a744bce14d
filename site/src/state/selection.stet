// The part whose figures are showing.
import ../rules/parts { Part }
import ../state

var chosen_id: u8? = none

// It's the tanks if no part has been chosen, or if that one has gone.
pub live part: Part =
  state.current.parts.first_where(it => it.id == @chosen_id) else state.current.parts[0]

pub fn select(id: u8?) { @chosen_id = id }
