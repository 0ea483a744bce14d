// The side view of the loop.
import page
import viewport
import extra/sortable/dragging
import extra/zoomable { Zoom, Zoomable }
import ../rules/limits { room_for }
import ../rules/parts { Part }
import ../rules/treatment { per_milligram }
import ../rules/water { Substance }
import ../state
import ../state/answers
import ../state/held_part
import ../state/part_edits
import ../state/selection
import ../views/numbers { meters }
import ./lanes { Lane, lane_height }
import ./layout { Frame, Scale, cone_depth, scene_height, vessel_depth, width }
import ./pipes { Pipes }
import ./vessels { Paints, Vessel }

// Where a part and the pointer were when a drag began.
data Grip { id: u8 = 0, level: Int = 0, y: F64 = 0.0 }

const lanes_top = scene_height + 44
const height = lanes_top + Substance.all.size * lane_height

// Under this width, the page is one column, and the picture takes all of it but the margins.
const narrowest_desk = 900
const page_margins = 34

// The picture's smallest words are 10 pixels high when it's this wide.
const readable_width = 950

// How far the picture starts zoomed in, so that its words can be read on a phone.
fn opening_scale(window: Int) -> F64 {
  if window >= narrowest_desk { return 1.0 }
  F64(readable_width) / F64(max(window - page_margins, readable_width / 4))
}

pub view SideView(on.pick) {
  live is_narrow = viewport.width < narrowest_desk
  live opening = opening_scale(viewport.width)
  var zoom = at_the_tanks(@opening)

  task fit_the_window {
    restart on @opening

    @zoom = at_the_tanks(@opening)
  }

  live parts = state.current.parts

  // The scale holds still during a drag, so that the part stays under the pointer.
  live scale = Scale.fitting(state.at_rest.parts)
  live frames = layout.frames(@parts, @scale)
  live is_running = answers.load is not none
  var grip = Grip {}
  live drag = dragging.drag<u8>(
    on.lift: follow(),
    on.follow: follow(),
    on.drop: put_down(),
    on.cancel: _ = held_part.release(),
  )

  task cancel_on_escape {
    run while @drag.is_lifted

    await Window.wait_for_key("Escape")
    _ = held_part.release()
    @drag.stop()
  }

  fn pick(id: u8) {
    selection.select(id)
    on.pick()
  }

  // A finger is left to scroll the page, and to pan and zoom the picture. So is a mouse in a narrow
  // window, where the picture has to be dragged to be seen.
  fn grab(part: Part, event: PointerEvent) {
    if event.touch or @is_narrow or not @drag.begin(part.id, event.handle) { return }
    pick(part.id)
    event.stop_propagation()
    @grip = Grip { id: part.id, level: part.level.units, y: event.client_y }
  }

  fn follow() {
    picture = page.rect("#side-view") else return
    raised = (@grip.y - @drag.pointer.y) * F64(width) / picture.width
    held_part.move_to(
      @grip.id,
      @scale.raise(@grip.level, raised.round().to_int_clamped(-height, height)),
    )
  }

  fn put_down() {
    (id, level) = held_part.release() else return
    part_edits.change(id, it => it.level = level)
  }

  <Zoomable
    label="Side view of the loop"
    most={4.0}
    zoom={edit @zoom}
    class.tall={@is_narrow}
    class.sideways={1.0 < @zoom.scale <= @opening}
  >
    <svg id="side-view" class="side-view" viewBox="0 0 {width} {height}">
      <Paints/>
      <Hall scale={@scale}/>
      for at, part in @parts {
        <Stand part={part} frame={@frames[at]} floor={@scale.y(0)}/>
      }
      <Pipes parts={@parts} frames={@frames} legs={answers.profile.legs} is_running={@is_running}/>
      for at, part in @parts {
        // The list of parts does the same job for the keyboard.
        <g
          role="presentation"
          class="stage"
          class.movable={not @is_narrow}
          class.selected={part.id == selection.part.id}
          on.pointerdown={grab(part, event)}
          on.click={pick(part.id)}
        >
          <rect
            class="column"
            x={@frames[at].left - 14}
            width={@frames[at].width + 28}
            height={lanes_top}
          />
          <Vessel
            part={part}
            frame={@frames[at]}
            murk={murk_at(at)}
            fish={fish_to_draw()}
            is_running={@is_running}
          />
          if not part.is_on { <OffTag frame={@frames[at]}/> }
          <Caption part={part} x={@frames[at].middle()}/>
          if answers.bottleneck is some(cap) and cap.cause.part() == at {
            <CapTag x={@frames[at].middle()}/>
          }
        </g>
      }
      <g class="again">
        <Vessel
          part={@parts[0]}
          frame={@frames[@parts.size]}
          murk={murk_at(0)}
          fish={0}
          is_running={@is_running}
        />
      </g>
      <text class="note" x={width - 8} y={scene_height + 18} text-anchor="end">"Back to"</text>
      <text class="note" x={width - 8} y={scene_height + 34} text-anchor="end">"the tanks"</text>
      for at, substance in Substance.all key at {
        <Lane substance={substance} frames={@frames} top={lanes_top + at * lane_height}/>
      }
    </svg>
  </Zoomable>
  <Key is_cut_off={@is_narrow}/>
}

fn at_the_tanks(scale: F64) -> Zoom { Zoom(scale: scale, x: 0.5 / scale) }

view Key(is_cut_off: Bool) {
  <p class="key muted">
    <span class="falls">"Falls by gravity"</span>
    <span class="lifted">"Pumped"</span>
    <span class="stopped">"Can't flow"</span>
    <span class="limit">"Your limit"</span>
    if is_cut_off {
      <em>"Drag the picture sideways to follow the loop."</em>
    } else {
      <em>"Click a part to edit it, or drag it up or down."</em>
    }
  </p>
}

// Water looks muddier the more solids it carries.
fn murk_at(at: Size) -> Int {
  if answers.load is none { return 0 }
  solids = answers.readings(:solids) else return 70
  min(solids[at].after * 2 / per_milligram, 70)
}

// Tanks at the density limit are drawn with eight.
fn fish_to_draw() -> Int {
  (state.current.stock.fish * 8).ceil_div(max(room_for(state.current), 1)).clamp(1, 9)
}

view Hall(scale: Scale) {
  floor = scale.y(0)

  <rect class="air" width={width} height={scene_height}/>
  <rect class="ground" y={floor} width={width} height={scene_height - floor}/>
  for meter in scale.ticks() {
    y = scale.y(meter * 100)
    <path class="rule" class.floor={meter == 0} d="M0 {y} H{width}"/>
    <text class="note tick" x="12" y={y - 5}>
      if meter == 0 { "Floor" } else { "{meter} m" }
    </text>
  }
}

view Stand(part: Part, frame: Frame, floor: Int) {
  base = frame.surface + if part.model == :oxygen_cone { cone_depth } else { vessel_depth }

  if base < floor {
    (left, right) = (frame.left + 12, frame.right() - 12)
    <path class="stand" d="M{left} {base} V{floor} L{right} {base} V{floor} Z"/>
  }
}

view Caption(part: Part, x: Int) {
  <text class="name" x={x} y={scene_height + 18}>{part.model.title}</text>
  <text class="note level" x={x} y={scene_height + 34}>
    "{part.units} at {meters(part.level.units)}"
  </text>
}

view OffTag(frame: Frame) {
  <g class="off-tag" transform="translate({frame.middle()} {frame.surface + 12})">
    <rect x="-18" y="-9" width="36" height="18" rx="9"/>
    <text y="4">"Off"</text>
  </g>
}

view CapTag(x: Int) {
  <g class="cap-tag" transform="translate({x} {scene_height - 7})">
    <rect x="-43" y="-9" width="86" height="18" rx="9"/>
    <text y="4">"Caps feeding"</text>
  </g>
}
