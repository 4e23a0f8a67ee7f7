// Works backward from shore, to find how much of one component flowed out of each node.
import ./estimate { Estimate }
import ./mass { Kg }
import ./network { Network, Node }
import ./response { Response, max_flow_kg, share_out }

// The node is a field that has a reading, or such a field is upstream of it.
pub spec fn is_fed(network: Network, readings: [List<Estimate>], at: Int) -> Bool {
  decreases max(network.nodes.size - at, 0)

  node = network.nodes.get(at) else return false
  if node.site is :field(_) { return readings.get(at) is some(own) and own.size > 0 }
  any inlet in node.first_inlet..node.end_inlet { is_fed(network, readings, inlet) }
}

pub spec fn is_balanced(node: Node, flows: [Kg], outflow: Int, fuel: Int) -> Bool {
  node.site is :field(_)
    or node.first_inlet <= node.end_inlet <= flows.size
      and flows[node.first_inlet..node.end_inlet].sum() == outflow + fuel
}

// `readings`, `fuel` and the result are by node. A field's readings add up, while a junction's is
// of its whole outflow. `arrived` is what flowed into the terminal.
pub fn work_backward(
  network: Network,
  readings: [List<Estimate>],
  fuel: [Kg],
  arrived: Kg,
) -> List<Kg> {
  require readings.size == fuel.size == network.nodes.size
  proved require arrived == 0 or is_fed(network, readings, 0)
  proved require every at, kg in fuel { kg == 0 or is_fed(network, readings, at) }
  claim result.size == network.nodes.size and result[0] == arrived
  claim every at, node in network.nodes { is_balanced(node, result, result[at], fuel[at]) }
  claim every at, node in network.nodes {
    if node.site is :field(_) and readings[at].is_empty() { result[at] == 0 }
  }

  responses = respond(network, readings, fuel)
  var flows: List<Kg> = [arrived]
  for at, node in network.nodes {
    invariant flows.size == if at == 0 { 1 } else { network.nodes[at - 1].end_inlet }

    // The nodes nearer to shore already balance.
    invariant every done in 0..at {
      is_balanced(network.nodes[done], flows, flows[done], fuel[done])
    }

    // Nothing has been given to a node that has no field to get it from.
    invariant every given, kg in flows { kg == 0 or not responses[given].is_empty() }

    if node.site is :field(_) { continue }
    flows.append(share_out(flows[at] + fuel[at], responses[node.first_inlet..node.end_inlet]))
  }

  flows
}

// One component's opening stock, its products, and the reading of its closing stock. A reading of
// zero, or a period with no stock, has none.
pub data Line { opening: Kg, landed: Kg, reading: Estimate? }

// How much flowed into the terminal, by the best fit of the stock reading and all the others. It's
// none if that's more than a period can hold.
pub fn find_arrived(network: Network, readings: [List<Estimate>], fuel: [Kg], line: Line) -> Kg? {
  require readings.size == fuel.size == network.nodes.size
  claim if result is some(arrived) { line.opening + arrived >= line.landed }
  claim if line.reading is none { result == max(line.landed - line.opening, 0) }

  // If the line ended empty, this much had to arrive.
  shortfall = line.landed - line.opening
  stock = line.reading else return max(shortfall, 0)

  // The opening stock and the products are exact, so the reading is a meter on what arrived.
  meter = Estimate { kg: stock.kg + F64(shortfall), variance: stock.variance }
  best = response.at_rest(response.metered(respond(network, readings, fuel)[0], meter))
  max(shortfall, try best.round().to_int(0, max_flow_kg))
}

// Each node's outflow, as a response to the level where it arrives.
fn respond(network: Network, readings: [List<Estimate>], fuel: [Kg]) -> List<Response> {
  require readings.size == fuel.size == network.nodes.size
  claim result.size == network.nodes.size
  claim every at, stream in result { stream.is_empty() != is_fed(network, readings, at) }

  var responses = List.filled(network.nodes.size, Response())
  for at, node in reverse network.nodes {
    responses[at] = if node.site is :field(_) {
      response.merge(readings[at].map(reading => response.of(reading)))
    } else {
      inflow = response.merge(responses[node.first_inlet..node.end_inlet])
      var outflow = response.less_fuel(inflow, fuel[at])
      for meter in readings[at] { outflow = response.metered(outflow, meter) }
      outflow
    }
  }

  responses
}
