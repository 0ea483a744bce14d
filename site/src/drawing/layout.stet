// Where things go in the side view. Heights are to scale, but widths and depths aren't.
import ../rules/design { station_of }
import ../rules/parts { Hundredths, Part, WaterLevel }
import ../rules/water { Substance }

pub const width = 1040
pub const left_margin = 84
pub const scene_height = 280
pub const vessel_depth = 58
pub const cone_depth = 24

// Under the scene come the parts' captions, and then a lane for each substance.
pub const lanes_top = scene_height + 44
pub const lane_height = 44
pub const picture_height = lanes_top + Substance.all.size * lane_height

const top_margin = 42
const level_room = 168
const return_width = 44
const cone_height = 62

// The heights in view, in centimeters.
pub data Scale { low: Int, high: Int } where low < high

// A cone's head is pressure, so it takes up no more height than the cone itself.
fn highest_point(part: Part) -> Int {
  part.level.units + if part.model == :oxygen_cone { 80 } else { station_of(part).head }
}

pub fn Scale.fitting(parts: [Part]) -> Scale {
  low = min(parts.map(part => Int(part.level.units)).min() else 0, 0)
  Scale { low, high: max(parts.map(highest_point).max() else 0, max(low + 200, 0)) }
}

pub fn Scale.y(self, height: Int) -> Int {
  top_margin + (@high - height) * level_room / (@high - @low)
}

// The level that's this far up the picture from another, to the nearest 5 cm. It stays in view.
pub fn Scale.raise(self, level: Int, distance: Int) -> WaterLevel {
  span = @high - @low
  moved = (level + distance * span / level_room).clamp(@low - span / 5, @high + span / 5)
  Hundredths.units(((moved + 2).floor_div(5) * 5).clamp(-1000, 1000))
}

// The whole meters to mark, thinned out so that they never crowd.
pub fn Scale.ticks(self) -> List<Int> {
  step = 1 + (@high - @low) / 700
  var found = List<Int>()
  for meter in @low.ceil_div(100)..=@high.floor_div(100) {
    if meter % step == 0 { found.push(meter) }
  }

  found
}

// `surface` and `inlet` are how far down the picture the water leaves and arrives.
pub data Frame { left: Int, width: Int, surface: Int, inlet: Int }

pub fn Frame.right(self) -> Int { @left + @width }

pub fn Frame.middle(self) -> Int { @left + @width / 2 }

// The loop is cut open and laid flat, so after each part's frame comes one for the tanks again.
pub fn frames(parts: [Part], scale: Scale) -> List<Frame> {
  // The tanks get half a column more than the others.
  column = (width - left_margin - return_width) * 2 / (parts.size * 2 + 1)
  usual = min(column * 3 / 5, 110)
  var found = List<Frame>(), left = left_margin
  for at, part in parts {
    extra = if at == 0 { column / 2 } else { 0 }
    surface = scale.y(part.level.units)
    var inlet = scale.y(part.level.units + station_of(part).head)
    if part.model == :oxygen_cone {
      inlet = max(inlet, max(surface - cone_height, min(surface, 22)))
    }

    found.push(Frame { left, width: usual + extra, surface, inlet })
    left += column + extra
  }

  found.push(Frame { ..found[0], left: width - return_width })
  found
}
