// The side view of the loop.
import ../rules/limits { room_for }
import ../rules/parts { Part }
import ../rules/treatment { per_milligram }
import ../rules/water { Substance }
import ../state
import ../state/answers
import ../state/selection
import ../views/numbers { meters }
import ./lanes { Lane }
import ./layout {
  Frame, Scale, cone_depth, lane_height, lanes_top, picture_height, scene_height, vessel_depth,
  width,
}
import ./lifting { lifter }
import ./pipes { Pipes }
import ./vessels { Paints, Vessel }
import ./zooming { ZoomFrame }

live is_running = answers.load is not none

pub view SideView(on.pick) {
  live parts = state.current.parts

  // The scale holds still during a drag, so that the part stays under the pointer.
  live scale = Scale.fitting(state.at_rest.parts)
  live frames = layout.frames(@parts, @scale)
  live lift = lifter(@scale)

  fn pick(part: Part) {
    selection.select(part.id)
    on.pick()
  }

  // A finger is left to scroll the page, and to pan and zoom the picture. So is a mouse in a narrow
  // window, where the picture has to be dragged to be seen.
  fn press(part: Part, event: PointerEvent) {
    if not event.touch and not zooming.is_narrow and @lift.grab(part, event) { pick(part) }
  }

  <ZoomFrame>
    <svg id="side-view" class="side-view" viewBox="0 0 {width} {picture_height}">
      <Paints/>
      <Hall scale={@scale}/>
      for at, part in @parts {
        <Stand part={part} frame={@frames[at]} floor={@scale.y(0)}/>
      }
      <Pipes parts={@parts} frames={@frames} legs={answers.profile.legs} is_running={@is_running}/>
      for at, part in @parts {
        <Stage
          part={part}
          at={at}
          frame={@frames[at]}
          on.pointerdown={press(part, event)}
          on.click={pick(part)}
        />
      }
      <TanksAgain tanks={@parts[0]} frame={@frames[@parts.size]}/>
      for at, substance in Substance.all key at {
        <Lane substance={substance} frames={@frames} top={lanes_top + at * lane_height}/>
      }
    </svg>
  </ZoomFrame>
  <Key is_cut_off={zooming.is_narrow}/>
}

// One part's column, to click or drag. The list of parts does the same job for the keyboard.
view Stage(part: Part, at: Size, frame: Frame, ...g) {
  <g
    role="presentation"
    class="stage"
    class.movable={not zooming.is_narrow}
    class.selected={part.id == selection.part.id}
    ...
  >
    <rect class="column" x={frame.left - 14} width={frame.width + 28} height={lanes_top}/>
    <Vessel
      part={part}
      frame={frame}
      murk={murk_at(at)}
      fish={fish_to_draw()}
      is_running={@is_running}
    />
    if not part.is_on { <OffTag frame={frame}/> }
    <Caption part={part} x={frame.middle()}/>
    if answers.bottleneck is some(found) and found.cause.part() == at {
      <CapTag x={frame.middle()}/>
    }
  </g>
}

// The loop is laid flat, so it ends with a faint copy of the tanks.
view TanksAgain(tanks: Part, frame: Frame) {
  <g class="again">
    <Vessel part={tanks} frame={frame} murk={murk_at(0)} fish={0} is_running={@is_running}/>
  </g>
  <text class="note" x={width - 8} y={scene_height + 18} text-anchor="end">"Back to"</text>
  <text class="note" x={width - 8} y={scene_height + 34} text-anchor="end">"the tanks"</text>
}

view Key(is_cut_off: Bool) {
  <p class="key muted">
    <span class="falls">"Falls by gravity"</span>
    <span class="lifted">"Pumped"</span>
    <span class="stopped">"Can't flow"</span>
    <span class="limit">"Your limit"</span>
    if is_cut_off {
      <em>"Drag the picture sideways to follow the loop."</em>
    } else {
      <em>"Click a part to edit it, or drag it up or down."</em>
    }
  </p>
}

// Water looks muddier the more solids it carries.
fn murk_at(at: Size) -> Int {
  if answers.load is none { return 0 }
  solids = answers.readings(:solids) else return 70
  min(solids[at].after * 2 / per_milligram, 70)
}

// Tanks at the density limit are drawn with eight.
fn fish_to_draw() -> Int {
  (state.current.stock.fish * 8).ceil_div(max(room_for(state.current), 1)).clamp(1, 9)
}

view Hall(scale: Scale) {
  floor = scale.y(0)

  <rect class="air" width={width} height={scene_height}/>
  <rect class="ground" y={floor} width={width} height={scene_height - floor}/>
  for meter in scale.ticks() {
    y = scale.y(meter * 100)
    <path class="rule" class.floor={meter == 0} d="M0 {y} H{width}"/>
    <text class="note tick" x="12" y={y - 5}>
      if meter == 0 { "Floor" } else { "{meter} m" }
    </text>
  }
}

view Stand(part: Part, frame: Frame, floor: Int) {
  base = frame.surface + if part.model == :oxygen_cone { cone_depth } else { vessel_depth }

  if base < floor {
    (left, right) = (frame.left + 12, frame.right() - 12)
    <path class="stand" d="M{left} {base} V{floor} L{right} {base} V{floor} Z"/>
  }
}

view Caption(part: Part, x: Int) {
  <text class="name" x={x} y={scene_height + 18}>{part.model.title}</text>
  <text class="note level" x={x} y={scene_height + 34}>
    "{part.units} at {meters(part.level.units)}"
  </text>
}

view OffTag(frame: Frame) {
  <g class="off-tag" transform="translate({frame.middle()} {frame.surface + 12})">
    <rect x="-18" y="-9" width="36" height="18" rx="9"/>
    <text y="4">"Off"</text>
  </g>
}

view CapTag(x: Int) {
  <g class="cap-tag" transform="translate({x} {scene_height - 7})">
    <rect x="-43" y="-9" width="86" height="18" rx="9"/>
    <text y="4">"Caps feeding"</text>
  </g>
}
