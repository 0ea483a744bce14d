// A chart of each substance, lined up under the stages.
import ../rules/limits { Limit }
import ../rules/standing { StageWater, stage_water }
import ../rules/treatment { Reading }
import ../rules/water { Substance }
import ../state
import ../state/answers
import ../views/numbers { milligrams }
import ./layout { Frame, lane_height, left_margin, width }

const tallest = 24

pub view Lane(substance: Substance, frames: [Frame], top: Int) {
  <g class="lane tint-{substance.name}" transform="translate(0 {top + lane_height})">
    <path class="edge" d="M0 {-lane_height} H{width}"/>
    <text class="title" x="12" y="-24">{substance.title}</text>
    <text class="unit" x="12" y="-10">"mg/L"</text>
    if answers.readings(substance) is some(readings) {
      <Chart substance={substance} readings={readings} frames={frames}/>
    } else {
      <rect
        class="blank"
        x={left_margin}
        y={6 - lane_height}
        width={width - left_margin - 8}
        height={lane_height - 12}
        rx="6"
      />
      <text class="figure outside" x={(left_margin + width) / 2} y="-18">
        if answers.load is none {
          "No flow"
        } else if substance == :oxygen {
          "Runs out"
        } else {
          "Never settles"
        }
      </text>
    }
  </g>
}

view Chart(substance: Substance, readings: [Reading], frames: [Frame]) {
  design = state.current
  limits = Limit.all.filter(limit => limit.substance == substance)
  full_scale = max(
    readings.map(it => Int(it.after)).max() else 0,
    limits.map(it => it.bound(design)).max() else 1,
  )

  <path class="area" d={outline(readings.map(it => it.after * tallest / full_scale), frames)}/>
  <path
    class="bound"
    d="M{frames[0].left} {-limits[0].bound(design) * tallest / full_scale} h{frames[0].width}"
  />
  for at in 0..readings.size {
    water = stage_water(design, substance, readings, at)
    <text
      class="figure"
      class.outside={water.outlet.is_outside}
      x={frames[at].middle()}
      y={-tallest - 5}
    >
      {label(water, substance)}
    </text>
  }
}

// If a bypass hides the figure that breaks a limit, that's shown too.
fn label(water: StageWater, substance: Substance) -> Text {
  leaving = milligrams(water.leaving, substance)
  if water.leaving.is_outside { return "{leaving} ✕" }
  if water.outlet.is_outside {
    "{leaving} ({milligrams(water.outlet, substance)} ✕)"
  } else {
    leaving
  }
}

// The line is level across each stage, and ends back at the tanks' height.
fn outline(heights: [Int], frames: [Frame]) -> Text {
  var path = "M{left_margin} 0"
  for at, frame in frames {
    path += " L{frame.left} {-heights[at % heights.size]} h{frame.width}"
  }

  "{path} V0"
}
