// Shows that where every junction balances, each compressor has enough gas to burn.
part of fuel

// `outflows`, `produced` and `fuel` are by node.
pub spec fn is_conserved(network: Network, outflows: [Kg], produced: [Kg], fuel: [Kg]) -> Bool {
  outflows.size == produced.size == fuel.size == network.nodes.size
    and every at, node in network.nodes {
      outflows[at] == produced[at] - fuel[at] + outflows[node.first_inlet..node.end_inlet].sum()
    }
}

pub proof fn fuel_is_covered(network: Network, outflows: [Kg], produced: [Kg], fuel: [Kg]) {
  require is_conserved(network, outflows, produced, fuel)
  claim produced.sum() - fuel.sum() == outflows[0]
  claim covers(network, produced, fuel) by {
    prove every at in 0..fuel.size {
      upstream_sum(network, produced, at) - upstream_sum(network, fuel, at) == outflows[at]
    } by {
      branch_is_conserved(network, outflows, produced, fuel, at)
    }
  }

  gains = range_list(0, fuel.size).map(at => produced[at] - fuel[at])
  gains_reach_shore(network, outflows.map(kg => Int(kg)), gains)
}

// Each flow but the terminal's leaves one node and enters another, so they cancel.
proof fn gains_reach_shore(network: Network, flows: [Int], gains: [Int]) {
  require flows.size == gains.size == network.nodes.size
  require every at, node in network.nodes {
    flows[at] == gains[at] + flows[node.first_inlet..node.end_inlet].sum()
  }

  claim gains.sum() == flows[0]

  prove every at in 0..gains.size {
    gains[..at + 1].sum() == flows[..at + 1].sum() - flows[1..network.nodes[at].end_inlet].sum()
  }

  prove network.nodes[gains.size - 1].end_inlet == gains.size
}

// This is the same, for a network where nothing flows but upstream of `top`, which keeps it all.
proof fn branch_is_conserved(
  network: Network,
  outflows: [Kg],
  produced: [Kg],
  fuel: [Kg],
  top: Size,
) {
  require is_conserved(network, outflows, produced, fuel) and top < fuel.size
  claim upstream_sum(network, produced, top) - upstream_sum(network, fuel, top) == outflows[top]

  nodes = range_list(0, fuel.size)
  flows = nodes.map(at => if at != top and network.passes_through(at, top) {
    Int(outflows[at])
  } else {
    0
  })

  net = nodes.map(at => if network.passes_through(at, top) { produced[at] - fuel[at] } else { 0 })
  gains = net.with_item_at(top, net[top] - outflows[top])
  prove every at, node in network.nodes {
    flows[at] == gains[at] + flows[node.first_inlet..node.end_inlet].sum()
  } by {
    only_downstream(network, at, top)
    prove every inlet in node.first_inlet..node.end_inlet {
      flows[inlet] == if network.passes_through(at, top) { Int(outflows[inlet]) } else { 0 }
    }

    prove flows[node.first_inlet..node.end_inlet].sum()
      == if network.passes_through(at, top) {
        outflows[node.first_inlet..node.end_inlet].sum()
      } else {
        0
      }
  }

  gains_reach_shore(network, flows, gains)
  prove net.sum() == upstream_sum(network, produced, top) - upstream_sum(network, fuel, top)
}

proof fn only_downstream(network: Network, source: Int, at: Int) {
  claim if network.passes_through(source, at) { at <= source }
}

// Two streams that have met go the same way from there.
pub proof fn shares_route(network: Network, source: Int, met: Int, at: Int) {
  require network.passes_through(source, met) and at <= met
  claim network.passes_through(source, at) == network.passes_through(met, at)
  decreases max(source, 0)

  only_downstream(network, source, met)
  if source != met {
    shares_route(network, network.nodes[source].downstream, met, at)
  }
}

// Burning the last of `fuel` leaves enough for the rest.
proof fn stays_covered(network: Network, before: [Kg], after: [Kg], fuel: [Kg], burned: Size) {
  require fuel.size == burned + 1 and covers(network, before, fuel)
  require before.size == after.size and after.sum() == before.sum() - fuel[burned]
  require every source, kg in before {
    network.passes_through(source, burned) or after[source] == kg
  }

  claim covers(network, after, fuel[..burned])

  prove every at in 0..burned {
    upstream_sum(network, fuel[..burned], at) <= upstream_sum(network, after, at)
  } by {
    passes = network.passes_through(burned, at)
    prove every source in 0..before.size {
      after[source] == before[source] or network.passes_through(source, at) == passes
    } by {
      if network.passes_through(source, burned) { shares_route(network, source, burned, at) }
    }

    prove every count in 0..=before.size {
      upstream_sum(network, before[..count], at) - upstream_sum(network, after[..count], at)
        == if passes { before[..count].sum() - after[..count].sum() } else { 0 }
    }

    prove upstream_sum(network, before, at) - upstream_sum(network, after, at)
      == if passes { fuel[burned] } else { 0 }
  }
}
