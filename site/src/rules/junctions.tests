test "a stage takes what it's rated for, and the rest goes round it" {
  intakes = [Intake { rated_flow: 900 }, Intake { rated_flow: 15, is_exchange: true }]
  expect lay_pipes(intakes, 500) == [
    Pipe { from: :split(0), to: :vessel(0), flow: 500 },
    Pipe { from: :vessel(0), to: :merge(0), flow: 500 },
    Pipe { from: :split(0), to: :merge(0), flow: 0 },
    Pipe { from: :merge(0), to: :split(1), flow: 500 },
    Pipe { from: :split(1), to: :drain, flow: 15 },
    Pipe { from: :supply, to: :merge(1), flow: 15 },
    Pipe { from: :split(1), to: :merge(1), flow: 485 },
    Pipe { from: :merge(1), to: :split(0), flow: 500 },
  ]
}
