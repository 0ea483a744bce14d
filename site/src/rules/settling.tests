import ./treatment { Effect, Percent }

fn whole_flow(effect: Effect) -> Step { Step { effect, through: 100, flow: 100 } }

const fish = whole_flow(Effect { change: 600 })

test "waste settles where the filter takes out what the fish put in" {
  expect settle([fish, whole_flow(Effect { pull: 60 })]) == some([
    Reading { before: 400, inside: 1000, after: 1000 },
    Reading { before: 1000, inside: 400, after: 400 },
  ])
}

test "water that takes the bypass isn't cleaned" {
  filter = Step { effect: Effect { pull: 100 }, through: 25, flow: 100 }
  expect settle([fish, filter])?.last() == Reading { before: 2400, inside: 0, after: 1800 }
}

test "a filter that's short by the least amount never catches up" {
  expect settle([fish, whole_flow(Effect { pull: 60, most: 600 })]) is not none
  expect settle([fish, whole_flow(Effect { pull: 60, most: 599 })]) is none
}

test "a trace of waste builds up if nothing removes it" {
  idle = Step { effect: Effect {}, through: 33, flow: 100 }
  expect settle([whole_flow(Effect { change: 1 }), idle]) is none
}

test "it's where clean water ends up, lap after lap" (stages: List<(Percent, u8, u8, i8, u8)>) {
  // This filter keeps the numbers small, so that the laps soon end.
  var steps: List<Step> = [whole_flow(Effect { pull: 10 })]
  for (pull, target, most, change, bypassed) in stages {
    steps.push(Step {
      effect: Effect { pull, target, most, change },
      through: 9,
      flow: 9 + Int(bypassed),
    })
  }

  var level: Concentration = 0
  while lap(steps, level) != level { level = lap(steps, level) }

  expect settle(steps)?.first()?.before == level
}
