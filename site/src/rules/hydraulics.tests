const pipes = Pipework { bore: 250, loss_factor: 3.0 }
const pump = Pump { free_flow: 3000, shutoff: 1000 }

fn loop_with(filter_level: Height) -> List<Station> {
  [Station { level: 200 }, Station { level: filter_level, head: 20 }, Station { level: 0, pump }]
}

// 200 m³/h runs at 1.132 m/s in this pipe, and 3 × 1.132² / 19.62 is 0.196 m.
expect pipes.friction(2000) == 20
expect pipes.friction(0) == 0

test "the flow is where the pump's curve meets the lift" {
  // At 262.5 m³/h the pipe loses 34 cm, and 300 × √(1 − 2.34 / 10) is 262.56.
  found = profile(loop_with(100), pipes)
  expect found == Profile { pumped_flow: 2625, legs: [:falls(46), :falls(66), :pumped(234)] }
  expect found.circulates()
}

test "a fall has to cover the friction in its pipe" {
  expect profile(loop_with(146), pipes).legs[0] == :falls(0)
  expect profile(loop_with(147), pipes).legs[0] == :backs_up(1)
  expect profile(loop_with(180), pipes).legs[0] == :backs_up(34)
  expect profile(loop_with(181), pipes).legs[0] == :uphill(35)
  expect not profile(loop_with(each(147, 181)), pipes).circulates()
}

test "a pump stalls at its shutoff head" {
  found = profile([Station { level: 1000 }, Station { level: 0, pump }], pipes)
  expect found.legs[1] == :stalls(1000) and not found.circulates()
}

test "the weaker of two pumps sets the flow" {
  weak = Pump { free_flow: 100, shutoff: 1000 }
  found = profile([Station { level: 200, pump: weak }, Station { level: 0, pump }], pipes)
  expect found.pumped_flow == 100 and found.circulates()
}

test "nothing goes round without a pump" (levels: List<Height>, pipework: Pipework) {
  expect not profile(levels.map(level => Station { level }), pipework).circulates()
}

test "any loop gets a profile" (stations: List<Station>, pipework: Pipework) {
  expect profile(stations, pipework).legs.size == stations.size
}
