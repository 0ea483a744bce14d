// The part that's being dragged in the picture. Its new level isn't saved until it's dropped.
import ../rules/design { Design }
import ../rules/parts { WaterLevel }

var held: (u8, WaterLevel)? = none

pub fn move_to(id: u8, level: WaterLevel) { @held = (id, level) }

// Gives the part's id, and the level that it had got to.
pub fn release() -> (u8, WaterLevel)? { @held.take() }

// The design as it would be if the part were dropped now.
pub fn as_if_dropped(take design: Design) -> Design {
  (id, level) = @held else return design
  if design.position_of(id) is some(at) { design.parts[at].level = level }
  design
}
