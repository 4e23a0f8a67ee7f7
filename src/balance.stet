// Works backward from shore, to find how much of one component flowed out of each node.
import ./estimate { Estimate, divide }
import ./mass { Kg }
import ./network { Network, Node }

// This much had to flow into a node, and nothing upstream supplied any.
pub data Unsupplied { at: Size, kg: Kg }

pub spec fn is_balanced(node: Node, flows: [Kg], outflow: Int, fuel: Int) -> Bool {
  node.site is :field(_)
    or node.first_inlet <= node.end_inlet <= flows.size
      and flows[node.first_inlet..node.end_inlet].sum() == outflow + fuel
}

// `estimates`, `fuel` and the result are by node. `landed` is what left the terminal.
pub fn work_backward(network: Network, estimates: [Estimate?], fuel: [Kg], landed: Kg) -> List<Kg> {
  require estimates.size == fuel.size == network.nodes.size
  claim if succeeds {
    result.size == network.nodes.size
      and result[0] == landed
      and every at, node in network.nodes { is_balanced(node, result, result[at], fuel[at]) }
      and every at in 1..result.size {
        if estimates[at] is none { result[at] == 0 }
      }
  }

  var flows: List<Kg> = [landed]
  for at, node in network.nodes {
    invariant flows.size == if at == 0 { 1 } else { network.nodes[at - 1].end_inlet }
    invariant every done in 0..at {
      is_balanced(network.nodes[done], flows, flows[done], fuel[done])
    }

    if node.site is :field(_) { continue }
    inflow = flows[at] + fuel[at]
    inlets = estimates[node.first_inlet..node.end_inlet]
    if inflow > 0 and inlets.all(inlet => inlet is none) { fail Unsupplied { at, kg: inflow } }
    flows.append(divide(inflow, inlets))
  }

  flows
}
