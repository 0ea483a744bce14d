// Puts what the rules found into sentences.
import ../rules/bottleneck { Cause, first_off, treated_by }
import ../rules/capacity { load_on }
import ../rules/design { Design }
import ../rules/growth { NoPlan, last_day }
import ../rules/parts { Kind }
import ../rules/standing { Check, broken_checks }
import ../rules/water { Substance, settled }
import ./numbers { meters }

table noun(kind: Kind) -> Str {
  :tanks     => "tank"
  :screen    => "screen"
  :biofilter => "bacterial filter"
  :oxygen    => "oxygen equipment"
  :pump      => "pump"
  :exchange  => "drain and refill"
}

table breach(check: Check) -> Str {
  :water(:oxygen)        => "Oxygen in the tanks is under your limit."
  :water(:filter_oxygen) => "Oxygen leaving a bacterial filter is under your limit."
  :water(:ammonia)       => "Ammonia in the tanks is over your limit."
  :water(:solids)        => "Solids in the tanks are over your limit."
  :water(:nitrate)       => "Nitrate in the tanks is over your limit."
  :density               => "The tanks are more crowded than your limit."
}

// A sentence for each thing that's wrong. A substance that can't settle only gets one.
pub fn problems(design: Design) -> List<Text> {
  load = load_on(design) else return flow_problems(design)
  unsettled = Substance.all.filter(substance => settled(design, load, substance) is none)
  var found = unsettled.map(substance => why_unsettled(design, substance))
  for check in broken_checks(design, load) {
    if check is :water(limit) and unsettled.has(limit.substance) { continue }
    found.push(breach(check))
  }

  found
}

fn why_unsettled(design: Design, substance: Substance) -> Text {
  kind = treated_by(substance)
  symptom = match substance {
    :oxygen => "Oxygen runs out"
    :solids => "Solids keep building up"
    else => "{substance.title} keeps building up"
  }

  if first_off(design, substance) is some(at) {
    return "{symptom}: the {design.parts[at].model.title.lower_ascii()} is off."
  }

  is_fitted = design.parts.any(part => part.model.kind == kind)
  if is_fitted {
    "{symptom}: the {noun(kind)} can't keep up."
  } else {
    "{symptom}: there's no {noun(kind)}."
  }
}

fn flow_problems(design: Design) -> List<Text> {
  if not design.parts.any(part => part.model.kind == :pump) {
    return ["There's no pump, and water can't fall all the way round a loop."]
  }

  if not design.parts.any(part => part.is_pumping()) {
    return ["Every pump is off, and water can't fall all the way round a loop."]
  }

  var found = List<Text>()
  for at, leg in design.profile().legs {
    part = design.parts[at]
    is_idle_pump = part.model.kind == :pump and not part.is_on
    from = "{part.model.title.lower_ascii()}{if is_idle_pump { ", which is off," } else { "" }}"
    to = design.parts[(at + 1) % design.parts.size].model.title.lower_ascii()
    found.push(match leg {
      :uphill(short) =>
        "Water can't run uphill from the {from} to the {to}. It needs {meters(short)} more fall."
      :backs_up(short) =>
        "The pipe from the {from} to the {to} backs up. It needs {meters(short)} more fall."
      :stalls(lift) => "The {from} can't lift water {meters(lift)} to the {to}."
      else => continue
    })
  }

  found
}

// Names every limit that the design's stock breaks, as Headroom would.
pub fn broken_limits(design: Design) -> Text {
  load = load_on(design) else return "The water doesn't go round."
  var broken = broken_checks(design, load).map(check => check.title().lower_ascii())
  last = broken.pop() else return "It meets every limit."
  if broken.is_empty() {
    "It breaks the limit on {last}."
  } else {
    "It breaks the limits on {broken.join(", ")} and {last}."
  }
}

pub fn why_unplanned(why: NoPlan) -> Text {
  match why {
    :no_harvest_weight => "There's no plan yet. Enter a harvest weight under Stock to make one."
    :already_grown => "There's no plan, because the harvest weight isn't above today's weight."
    :too_slow => "There's no plan, because the fish don't reach the harvest weight by day {last_day.with_commas()}."
  }
}

pub fn culprit(design: Design, cause: Cause) -> Text {
  match cause {
    :missing(kind) => "No {noun(kind)}"
    :all_pumps => "All the pumps"
    :narrow_pipes => "The pipes"
    :off(at) | :flat_out(at) | :bypassed(at) | :starved(at) | :too_slow(at) | :ineffective(at) =>
      design.parts[at].model.title
  }
}

pub table reason(cause: Cause) -> Str {
  :off(_)         => "This part is off."
  :missing(_)     => "Add that part to feed more."
  :flat_out(_)    => "This part reaches its daily rating."
  :bypassed(_)    => "Too little of the flow goes through this part."
  :starved(_)     => "Its bacteria need more oxygen."
  :too_slow(_)    => "The water doesn't go round fast enough."
  :all_pumps      => "It takes another pump in each set to move more water."
  :narrow_pipes   => "The pipes are too narrow for another pump to help."
  :ineffective(_) => "One more of this part wouldn't help, so check its figures."
}
