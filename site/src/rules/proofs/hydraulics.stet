// Why it's enough to search for a pump's flow by halving.
part of hydraulics

pub proof fn slower_loses_less(pipework: Pipework, slow: Flow, fast: Flow) {
  require slow <= fast
  claim pipework.friction(slow) <= pipework.friction(fast)
}

// Pumps that can give one flow can give any smaller one.
proof fn less_is_easier(pump: Pump, pipework: Pipework, rise: Int, slow: Flow, fast: Flow) {
  require slow <= fast
  claim if is_under_curve(pump, fast, rise + pipework.friction(fast)) {
    is_under_curve(pump, slow, rise + pipework.friction(slow))
  }

  slower_loses_less(pipework, slow, fast)
}
