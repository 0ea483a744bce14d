// The pipe from each part to the next.
import ../rules/hydraulics { Leg }
import ../rules/parts { Part }
import ../views/numbers { meters }
import ./layout { Frame }

pub view Pipes(parts: [Part], frames: [Frame], legs: [Leg], is_running: Bool) {
  for at, leg in legs key at {
    <Pipe leg={leg} ends={ends_of(parts, frames, at)} is_running={is_running}/>
  }
}

data Ends { x1: Int, y1: Int, x2: Int, y2: Int }

// A pipe joins two walls, except that it reaches the middle of a cone, and starts from that of a
// pump that's on.
fn ends_of(parts: [Part], frames: [Frame], at: Size) -> Ends {
  (from, to) = (frames[at], frames[at + 1])
  starts_inside = parts[at].is_pumping() or parts[at].model == :oxygen_cone
  ends_inside = parts.get(at + 1)?.model == :oxygen_cone
  Ends {
    x1: if starts_inside { from.middle() } else { from.right() },
    y1: from.surface,
    x2: if ends_inside { to.middle() } else { to.left },
    y2: to.inlet,
  }
}

view Pipe(leg: Leg, ends: Ends, is_running: Bool) {
  Ends { x1, y1, x2, y2 } = ends
  has_pump = leg is :pumped(_) | :stalls(_)
  route = if has_pump {
    "M{x1} {y1 + 24} V{min(y1 - 28, y2)} H{x2 - 14} V{y2} H{x2}"
  } else {
    "M{x1} {y1} L{x2} {y2}"
  }

  label = match leg {
    :falls(_) => ""
    :pumped(lift) => "{meters(max(lift, 0))} of head"
    :uphill(_) => "uphill"
    :backs_up(_) => "backs up"
    :stalls(_) => "too high"
  }

  <g class="pipe" class.pumped={has_pump} class.blocked={not leg.carries_water()}>
    <path class="bore" d={route}/>
    if is_running { <path class="current" d={route}/> }
    if not label.is_empty() {
      <text
        x={if has_pump { x1 + 14 } else { (x1 + x2) / 2 }}
        y={min(if has_pump { y1 - 28 } else { y1 }, y2) - 9}
      >
        {label}
      </text>
    }
  </g>
}
