// Finds where a substance settles, which is where a lap of the loop leaves it exactly as it was.
import ./search { last_passing }
import ./treatment {
  Concentration, Reading, Step, adds_no_more, ceiling, is_bounded, pass_in_order, pass_narrows,
}

part proofs/settling

// What water that starts at `start` holds once it has been through these steps.
spec fn carried(steps: [Step], start: Concentration) -> Concentration {
  last = steps.last() else return start
  last.pass(carried(steps[..steps.size - 1], start)).after
}

spec fn is_steady(steps: [Step], start: Concentration) -> Bool {
  carried(steps, start) == start
    and every at, step in steps { step.pass(carried(steps[..at], start)).inside < ceiling }
}

pub spec fn has_steady_state(steps: [Step]) -> Bool {
  any start: Concentration { is_steady(steps, start) }
}

// Whether the water could go round unchanged while some stage has none of the substance left.
pub spec fn can_run_out(steps: [Step]) -> Bool {
  any start: Concentration {
    carried(steps, start) == start
      and any at, step in steps { step.pass(carried(steps[..at], start)).inside == 0 }
  }
}

proof fn lap_narrows(steps: [Step], weak: Concentration, strong: Concentration) {
  require weak <= strong
  claim 0 <= carried(steps, strong) - carried(steps, weak) <= strong - weak

  if steps.last() is some(last) {
    earlier = steps[..steps.size - 1]
    lap_narrows(earlier, weak, strong)
    pass_narrows(last, carried(earlier, weak), carried(earlier, strong))
  }
}

fn lap(steps: [Step], start: Concentration) -> Concentration {
  claim result == carried(steps, start)

  var level = start
  for step in steps { level = step.pass(level).after }

  level
}

fn readings_from(steps: [Step], start: Concentration) -> List<Reading> {
  claim result.size == steps.size
  claim every at, reading in result { reading == steps[at].pass(carried(steps[..at], start)) }

  List.filled_by(steps.size, at => steps[at].pass(lap(steps[..at], start)))
}

// Clean water gains on each lap until it gets here. That can take millions of laps, so search.
fn lowest_unchanged(steps: [Step]) -> Concentration {
  claim carried(steps, result) == result
  claim every lower: Concentration {
    if lower < result { carried(steps, lower) > lower }
  }

  found: Concentration =
    last_passing(0, ceiling, start => start == 0 or lap(steps, start - 1) >= start)
  prove every lower: Concentration {
    if lower < found { carried(steps, lower) > lower }
  } by {
    if lower < found { lap_narrows(steps, lower, found - 1) }
  }

  prove if found > 0 { carried(steps, found) >= found } by { lap_narrows(steps, found - 1, found) }
  found
}

// The reading at one stage, once clean water has been round until it stops changing.
pub spec fn resting(steps: [Step], at: Size) -> Reading {
  require at < steps.size

  steps[at].pass(carried(steps[..at], lowest_unchanged(steps)))
}

pub spec fn all_add_no_more(low: [Step], high: [Step]) -> Bool {
  low.size == high.size and every at in 0..low.size { adds_no_more(low[at], high[at]) }
}

// Gives a reading for each step, or none if the loop can't settle.
pub fn settle(steps: [Step]) -> List<Reading>? {
  // Each stage works on just what the one before it gave out, all the way round.
  claim if result is some(readings) {
    readings.size == steps.size and every at, reading in readings {
      reading == steps[at].pass(reading.before)
        and reading.inside < ceiling
        and reading.after == readings[if at + 1 < readings.size { at + 1 } else { 0 }].before
    }
  }

  claim match result {
    some(all) => every at in 0..steps.size { all[at] == resting(steps, at) }
    none => any at in 0..steps.size { resting(steps, at).inside == ceiling }
  }

  // It only gives up if there's no steady state to find.
  claim (result is not none) == has_steady_state(steps)

  lowest = lowest_unchanged(steps)
  found = readings_from(steps, lowest)
  if found.find_where(reading => reading.inside == ceiling) is some(full) {
    prove every start: Concentration { not is_steady(steps, start) } by {
      if start >= lowest {
        lap_narrows(steps[..full], lowest, start)
        pass_narrows(steps[full], carried(steps[..full], lowest), carried(steps[..full], start))
      }
    }

    return none
  }

  found
}
