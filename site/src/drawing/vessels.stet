// A picture of each kind of part. Each is drawn from the left end of its water's surface.
import ../rules/parts { Model, Part }
import ./layout { Frame, cone_depth, vessel_depth }

// `murk` is a percentage, and `fish` is how many to draw if it's a tank.
pub view Vessel(part: Part, frame: Frame, murk: Int, fish: Int, is_running: Bool) {
  rise = frame.surface - frame.inlet

  <g
    class="vessel"
    class.still={not (is_running and part.is_on)}
    class.off={not part.is_on}
    transform="translate({frame.left} {frame.surface})"
  >
    if part.model == :oxygen_cone {
      <Cone width={frame.width} rise={rise} units={part.units}/>
    } else {
      <Basin width={frame.width} rise={rise} units={part.units} murk={murk}/>
      <Contents model={part.model} width={frame.width} rise={rise} fish={fish}/>
    }
  </g>
}

view Basin(width: Int, rise: Int, units: Int, murk: Int) {
  top = -rise - 9

  for behind in reverse 1..min(units, 4) {
    <rect
      class="hull behind"
      x={behind * 4}
      y={top - behind * 4}
      width={width}
      height={vessel_depth - top}
      rx="6"
    />
  }
  <rect class="hull" y={top} width={width} height={vessel_depth - top} rx="6"/>
  <rect fill="url(#water)" x="1" width={width - 2} height={vessel_depth - 1} rx="4"/>
  <rect class="murk" x="1" width={width - 2} height={vessel_depth - 1} rx="4" opacity="{murk}%"/>
  <path class="spray" d="M2 {-rise} q6 0 6 5 V5"/>
  <path
    class="wall"
    d="M0 {top + 3} V{vessel_depth - 6} q0 6 6 6 H{width - 6} q6 0 6 -6 V{top + 3}"
  />
}

view Contents(model: Model, width: Int, rise: Int, fish: Int) {
  middle = width / 2

  match model {
    :round_tank | :raceway | :nursery_tub => <School
      width={width}
      count={fish}
      is_young={model == :nursery_tub}
    />
    :drum_screen => <Drum x={middle}/>
    :bow_screen => <path class="mesh" d="M12 {-rise} Q{middle - 12} -4 {width - 6} -4"/>
    :moving_bed => <Carriers width={width}/>
    :fixed_bed => <rect fill="url(#media)" x="12" y="9" width={width - 24} height="42"/>
    :trickling_tower => {
      <rect fill="url(#media)" x="10" y={-rise + 4} width={width - 20} height={max(rise - 10, 0)}/>
      <Rain width={width} rise={rise}/>
    }
    :air_basin => <Bubbles left={12} width={width - 24} bottom={50}/>
    :oxygen_box => {
      <rect class="gas" x="2" y={-rise - 7} width={width - 4} height={rise + 7} rx="4"/>
      <Rain width={width} rise={rise}/>
      <text class="mark" x={middle} y="35">"O₂"</text>
    }
    :low_lift_pump | :high_lift_pump => <Impeller x={middle}/>
    :water_exchange => {
      <path
        class="fitting"
        d="M{middle + 18} {-rise - 26} h-18 v9 M{width - 16} 2 V{vessel_depth + 9}"
      />
      <path class="spray" d="M{middle} {-rise - 15} V2"/>
    }
    :oxygen_cone => {}
  }
}

// Each has a percentage of the way across the tank, and a depth.
const swimming_places = [
  (50, 29), (5, 14), (92, 44), (10, 45), (95, 13), (0, 30), (100, 29), (48, 11), (52, 48),
]

// A sturgeon has an upturned snout, a row of bony plates and a long upper lobe to its tail.
view School(width: Int, count: Int, is_young: Bool) {
  size = if is_young { 0.6 } else { 1.0 }

  for n in 0..count {
    facing = if n % 2 == 0 { size } else { -size }
    (across, depth) = swimming_places[n]
    <g transform="translate({30 + across * (width - 60) / 100} {depth}) scale({facing} {size})">
      <path
        class="sturgeon"
        style.animation-delay="{n * -900}ms"
        d="M21 -1 L12 -2.5 9 -4.5 7 -3.4 4 -5 2 -3.5 -1 -4.8 -3 -3 -7 -2.3 -11 -5 -11 -1.6 -14 -1.3 -21 -6 -17 0 -19 3.5 -14 1.3 -8 2 -8 4.5 -4 2.6 5 3 4 6.5 9 2.8 15 1.5Z"
      />
    </g>
  }
}

view Drum(x: Int) {
  <g transform="translate({x + 2} 14)">
    <g class="drum">
      <circle class="mesh" r="22"/>
      <path class="spokes" d="M-20 0H20 M-10 -17 10 17 M10 -17 -10 17"/>
    </g>
  </g>
}

view Carriers(width: Int) {
  for n in 0..20 {
    <circle
      class="carrier"
      cx={10 + n * 37 % 100 * (width - 20) / 100}
      cy={11 + n * 17 % 38}
      r="3"
      style.animation-delay="{n * -370}ms"
    />
  }
}

view Rain(width: Int, rise: Int) {
  for n in 1..5 {
    <path class="spray" d="M{4 + n * (width - 4) / 5} {-rise} V0"/>
  }
}

view Bubbles(left: Int, width: Int, bottom: Int) {
  for n in 0..12 {
    <circle
      class="bubble"
      cx={left + n * 5 % 12 * width / 11}
      cy={bottom - n * 7 % 18}
      r={1 + n % 2}
      style.animation-delay="{n * -230}ms"
    />
  }
}

view Impeller(x: Int) {
  <g transform="translate({x} 37)">
    <path class="riser" d="M0 0 V-60"/>
    <circle class="casing" r="15"/>
    <path class="impeller" d="M0 0q7 -2 9 -7 M0 0q2 7 7 9 M0 0q-7 2 -9 7 M0 0q-2 -7 -7 -9"/>
  </g>
}

view Cone(width: Int, rise: Int, units: Int) {
  (middle, top) = (width / 2, -rise - 7)

  for behind in reverse 1..min(units, 4) {
    <path
      class="hull behind"
      d="M{middle - 7 + behind * 6} {top} h14 L{width + behind * 6} {cone_depth} H{behind * 6}Z"
    />
  }
  <path class="cone" fill="url(#water)" d="M{middle - 7} {top} h14 L{width} {cone_depth} H0Z"/>
  <Bubbles left={middle - 12} width={24} bottom={18}/>
  <text class="mark" x={middle} y="17">"O₂"</text>
}

pub view Paints() {
  <defs>
    <linearGradient id="water" x2="0" y2="1">
      <stop stop-color="#7fd6ea"/>
      <stop offset="1" stop-color="#2a9cc4"/>
    </linearGradient>
    <pattern id="media" width="8" height="8" patternUnits="userSpaceOnUse">
      <path d="M0 0 8 8 M8 0 0 8" stroke="#4d7a62" stroke-width="1.3"/>
    </pattern>
  </defs>
}
