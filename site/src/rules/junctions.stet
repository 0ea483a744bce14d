// Lays out the pipes of a running loop. Before each stage the water splits, between the stage
// itself and a bypass for whatever it isn't rated to take. The two merge again after it.
import ./hydraulics { Flow }

pub type Node = split(Int) | vessel(Int) | merge(Int) | drain | supply

pub data Pipe { from: Node, to: Node, flow: Flow }

// An exchange sends what it takes to the drain, and the supply replaces it.
pub data Intake { rated_flow: Flow, is_exchange: Bool = false }

pub spec fn flow_into(pipes: [Pipe], node: Node) -> Int {
  pipes.sum(pipe => if pipe.to == node { Int(pipe.flow) } else { 0 })
}

pub spec fn flow_out_of(pipes: [Pipe], node: Node) -> Int {
  pipes.sum(pipe => if pipe.from == node { Int(pipe.flow) } else { 0 })
}

// How much of the loop's flow goes through the stage, and not round it.
pub fn Intake.share_of(self, flow: Flow) -> Flow {
  claim result <= flow and result <= @rated_flow

  min(flow, @rated_flow)
}

// Whether the pipes take `flow` from one node to another, and lose or gain none on the way.
spec fn conveys(pipes: [Pipe], from: Node, to: Node, flow: Int) -> Bool {
  flow_into(pipes, :drain) == flow_out_of(pipes, :supply) and every node: Node {
    arrived = if node == to { flow } else { 0 }
    departed = if node == from { flow } else { 0 }
    node is :drain | :supply
      or flow_into(pipes, node) - arrived == flow_out_of(pipes, node) - departed
  }
}

fn pipes_round(intake: Intake, at: Int, next: Int, flow: Flow) -> List<Pipe> {
  claim conveys(result, :split(at), :split(next), flow)

  through = intake.share_of(flow)
  inlet: Node = if intake.is_exchange { :drain } else { :vessel(at) }
  outlet: Node = if intake.is_exchange { :supply } else { :vessel(at) }
  [
    Pipe { from: :split(at), to: inlet, flow: through },
    Pipe { from: outlet, to: :merge(at), flow: through },
    Pipe { from: :split(at), to: :merge(at), flow: flow - through },
    Pipe { from: :merge(at), to: :split(next), flow },
  ]
}

pub fn lay_pipes(intakes: [Intake], flow: Flow) -> List<Pipe> {
  // Water flowing into each junction equals water flowing out.
  claim every node: Node {
    node is :drain | :supply or flow_into(result, node) == flow_out_of(result, node)
  }

  // The loop as a whole neither fills up nor empties.
  claim flow_into(result, :drain) == flow_out_of(result, :supply)

  var pipes = List<Pipe>()
  for at, intake in intakes {
    invariant conveys(pipes, :split(0), :split(if at < intakes.size { at } else { 0 }), flow)

    next = if at + 1 < intakes.size { at + 1 } else { 0 }
    pipes += pipes_round(intake, at, next, flow)
  }

  pipes
}
