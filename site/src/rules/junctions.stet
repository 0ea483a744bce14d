// Lays out the pipes of a running loop. Before each stage the water splits, between the stage
// itself and a bypass for whatever it isn't rated to take. The two merge again after it.
import ./hydraulics { Flow }

pub type Node = split(Int) | vessel(Int) | merge(Int) | drain | supply

pub data Pipe { from: Node, to: Node, flow: Flow }

// An exchange sends what it takes to the drain, and the supply replaces it.
pub data Intake { rated_flow: Flow, is_exchange: Bool = false }

pub spec fn flow_into(pipes: [Pipe], node: Node) -> Int {
  pipes.sum(pipe => if pipe.to == node { Int(pipe.flow) } else { 0 })
}

pub spec fn flow_out_of(pipes: [Pipe], node: Node) -> Int {
  pipes.sum(pipe => if pipe.from == node { Int(pipe.flow) } else { 0 })
}

pub spec fn flow_between(pipes: [Pipe], from: Node, to: Node) -> Int {
  pipes.sum(pipe => if pipe.from == from and pipe.to == to { Int(pipe.flow) } else { 0 })
}

// Whether one stage's split and merge each pass `flow`, of which `through` takes the stage and the
// rest takes the bypass, and the main pipe then carries it all to the next stage.
pub spec fn is_plumbed(
  pipes: [Pipe],
  at: Int,
  next: Int,
  is_exchange: Bool,
  through: Int,
  flow: Int,
) -> Bool {
  flow_out_of(pipes, :split(at)) == flow
    and flow_between(pipes, :split(at), if is_exchange { :drain } else { :vessel(at) }) == through
    and flow_between(pipes, if is_exchange { :supply } else { :vessel(at) }, :merge(at)) == through
    and flow_between(pipes, :split(at), :merge(at)) == flow - through
    and flow_into(pipes, :merge(at)) == flow
    and flow_between(pipes, :merge(at), :split(next)) == flow
}

// How much of the loop's flow goes through the stage, and not round it.
pub fn Intake.share_of(self, flow: Flow) -> Flow {
  claim result <= flow and result <= @rated_flow

  min(flow, @rated_flow)
}

// Whether the pipes take `flow` from one node to another, and lose or gain none on the way.
spec fn conveys(pipes: [Pipe], from: Node, to: Node, flow: Int) -> Bool {
  flow_into(pipes, :drain) == flow_out_of(pipes, :supply) and every node: Node {
    arrived = if node == to { flow } else { 0 }
    departed = if node == from { flow } else { 0 }
    node is :drain | :supply
      or flow_into(pipes, node) - arrived == flow_out_of(pipes, node) - departed
  }
}

// Whether none of the pipes carries water for this stage.
spec fn avoids(pipes: [Pipe], at: Int) -> Bool {
  flow_out_of(pipes, :split(at)) == 0 and flow_into(pipes, :merge(at)) == 0 and every node: Node {
    flow_between(pipes, :split(at), node) == 0
      and flow_between(pipes, node, :merge(at)) == 0
      and flow_between(pipes, :merge(at), node) == 0
  }
}

fn pipes_round(intake: Intake, at: Int, next: Int, flow: Flow) -> List<Pipe> {
  claim conveys(result, :split(at), :split(next), flow)
  claim is_plumbed(result, at, next, intake.is_exchange, min(flow, intake.rated_flow), flow)
  claim every other: Int { other == at or avoids(result, other) }

  through = intake.share_of(flow)
  inlet: Node = if intake.is_exchange { :drain } else { :vessel(at) }
  outlet: Node = if intake.is_exchange { :supply } else { :vessel(at) }
  [
    Pipe { from: :split(at), to: inlet, flow: through },
    Pipe { from: outlet, to: :merge(at), flow: through },
    Pipe { from: :split(at), to: :merge(at), flow: flow - through },
    Pipe { from: :merge(at), to: :split(next), flow },
  ]
}

spec fn serves(pipes: [Pipe], intakes: [Intake], at: Size, flow: Flow) -> Bool {
  require at < intakes.size

  next = if at + 1 < intakes.size { at + 1 } else { 0 }
  is_plumbed(pipes, at, next, intakes[at].is_exchange, min(flow, intakes[at].rated_flow), flow)
}

pub fn lay_pipes(intakes: [Intake], flow: Flow) -> List<Pipe> {
  // Water flowing into each junction equals water flowing out.
  claim every node: Node {
    node is :drain | :supply or flow_into(result, node) == flow_out_of(result, node)
  }

  // The loop as a whole neither fills up nor empties.
  claim flow_into(result, :drain) == flow_out_of(result, :supply)

  // The whole flow comes to every stage, which takes as much of it as it's rated for.
  claim every at in 0..intakes.size { serves(result, intakes, at, flow) }

  var pipes = List<Pipe>()
  for at, intake in intakes {
    invariant conveys(pipes, :split(0), :split(if at < intakes.size { at } else { 0 }), flow)
    invariant every later in at..intakes.size { avoids(pipes, later) }
    invariant every done in 0..at { serves(pipes, intakes, done, flow) }

    next = if at + 1 < intakes.size { at + 1 } else { 0 }
    pipes += pipes_round(intake, at, next, flow)
  }

  pipes
}
