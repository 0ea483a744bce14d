// How a stage responds to stronger water, or to a heavier load.
part of treatment

proof fn blend_narrows(
  a: Concentration,
  b: Concentration,
  more_a: Concentration,
  more_b: Concentration,
  part: Flow,
  whole: Flow,
) {
  require part <= whole and whole >= 1
  require 0 <= more_a - a <= more_b - b
  claim 0 <= blend(more_a, more_b, part, whole) - blend(a, b, part, whole) <= more_b - b
}

// Stronger water leaves a stage at least as strong, but the stage never widens the difference.
pub proof fn pass_narrows(step: Step, weak: Concentration, strong: Concentration) {
  require weak <= strong
  claim step.pass(weak).inside <= step.pass(strong).inside
  claim 0 <= step.pass(strong).after - step.pass(weak).after <= strong - weak

  effect = step.effect

  // A stage blends twice, once toward its target and once with its bypass.
  blend_narrows(effect.target, weak, effect.target, strong, effect.pull, 100)
  blend_narrows(effect.on(weak), weak, effect.on(strong), strong, step.through, step.flow)
}

// Whether two steps are alike, except that the first may add less.
pub spec fn adds_no_more(low: Step, high: Step) -> Bool {
  low.effect.change <= high.effect.change
    and low == Step { ..high, effect: Effect { ..high.effect, change: low.effect.change } }
}

pub proof fn pass_in_order(low: Step, high: Step, weak: Concentration, strong: Concentration) {
  require weak <= strong and adds_no_more(low, high)
  claim low.pass(weak).inside <= high.pass(strong).inside
  claim low.pass(weak).after <= high.pass(strong).after

  pass_narrows(low, weak, strong)
}

pub spec fn is_bounded(step: Step) -> Bool {
  step.effect.change <= 0 and step.effect.target < ceiling
}
