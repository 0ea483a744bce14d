// How the settled water of two loops compares.
part of settling

proof fn laps_in_order(low: [Step], high: [Step], weak: Concentration, strong: Concentration) {
  require weak <= strong and all_add_no_more(low, high)
  claim carried(low, weak) <= carried(high, strong)

  if low.size > 0 {
    last = low.size - 1
    laps_in_order(low[..last], high[..last], weak, strong)
    pass_in_order(low[last], high[last], carried(low[..last], weak), carried(high[..last], strong))
  }
}

// Steps that add less settle lower, at every stage.
pub proof fn settles_in_order(low: [Step], high: [Step]) {
  require all_add_no_more(low, high)
  claim every at in 0..low.size {
    resting(low, at).before <= resting(high, at).before
      and resting(low, at).inside <= resting(high, at).inside
  }

  (weak, strong) = (lowest_unchanged(low), lowest_unchanged(high))
  laps_in_order(low, high, strong, strong)
  prove every at in 0..low.size {
    resting(low, at).before <= resting(high, at).before
      and resting(low, at).inside <= resting(high, at).inside
  } by {
    laps_in_order(low[..at], high[..at], weak, strong)
    pass_in_order(low[at], high[at], carried(low[..at], weak), carried(high[..at], strong))
  }
}

proof fn lap_stays_under(steps: [Step], start: Concentration) {
  require start < ceiling and every step in steps { is_bounded(step) }
  claim carried(steps, start) < ceiling

  if steps.size > 0 { lap_stays_under(steps[..steps.size - 1], start) }
}

// A substance that's only ever pulled toward a target, or used up, never reaches the ceiling.
pub proof fn settles_under(steps: [Step]) {
  require every step in steps { is_bounded(step) }
  claim every at in 0..steps.size { resting(steps, at).inside < ceiling }

  lap_stays_under(steps, ceiling - 1)
}

// No steady state is lower than the resting one, so that's the one to check for running out.
pub proof fn runs_out_at_rest(steps: [Step]) {
  claim can_run_out(steps) == any at in 0..steps.size { resting(steps, at).inside == 0 }

  lowest = lowest_unchanged(steps)
  prove every start: Concentration {
    every at in 0..steps.size {
      if carried(steps, start) == start {
        resting(steps, at).inside <= steps[at].pass(carried(steps[..at], start)).inside
      }
    }
  } by {
    if lowest <= start {
      lap_narrows(steps[..at], lowest, start)
      pass_narrows(steps[at], carried(steps[..at], lowest), carried(steps[..at], start))
    }
  }
}

// If no stage puts a substance in, water that has none stays that way.
pub proof fn stays_empty(steps: [Step]) {
  require every step in steps { step.effect.pull == 0 and step.effect.change <= 0 }
  claim carried(steps, 0) == 0
  claim steps.is_empty() or can_run_out(steps)

  if steps.size > 0 { stays_empty(steps[..steps.size - 1]) }
}

// If the first stage adds a substance and none takes it out, each lap leaves more of it.
pub proof fn keeps_rising(steps: [Step]) {
  require steps.size > 0 and steps[0].effect.change > 0 and steps[0].through > 0
  require every step in steps { step.effect.pull == 0 and step.effect.change >= 0 }
  claim every start: Concentration { carried(steps, start) >= min(start + 1, ceiling) }
  claim not has_steady_state(steps)

  if steps.size > 1 { keeps_rising(steps[..steps.size - 1]) }
}
