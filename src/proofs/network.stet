// Shows that following the nodes toward shore is the same as following the period's names.
part of network

pub proof fn route_by_name(network: Network, period: Period, source: Size, at: Size, pipes: Size) {
  require network.follows(period)
  require source < network.nodes.size and network.nodes[source].site is not :field(_)
  require network.passes_through(source, at) and source <= pipes
  claim at <= source and period.leads_to(network.name(source), network.name(at), pipes)
  decreases source

  if source != at {
    next_by_name(network, period, source)
    route_by_name(network, period, network.nodes[source].downstream, at, pipes - 1)
  }
}

proof fn route_by_node(network: Network, period: Period, source: Size, at: Size, pipes: Size) {
  require network.follows(period) and source < network.nodes.size and at < network.nodes.size
  require period.leads_to(network.name(source), network.name(at), pipes)
  claim network.passes_through(source, at)
  decreases pipes

  if source != at {
    next_by_name(network, period, source)
    route_by_node(network, period, network.nodes[source].downstream, at, pipes - 1)
  }
}

// Looking a node up among the period's junctions leads to the next node.
proof fn next_by_name(network: Network, period: Period, source: Size) {
  require network.follows(period) and source < network.nodes.size
  claim if period.junctions.first_where(junction => junction.name == network.name(source))
      is some(found) {
    source > 0 and found.flows_to == network.name(network.nodes[source].downstream)
  } else {
    source == 0 or network.nodes[source].site is :field(_)
  }

  node = network.nodes[source]
  prove every j, junction in period.junctions {
    network.name(network.junction_nodes[j]) == junction.name
      and (junction.name != network.name(source) or junction.flows_to == node.site.flows_to())
  }
}

proof fn routes_agree(network: Network, period: Period, source: Size, at: Size) {
  require network.follows(period) and source < network.nodes.size and at < network.nodes.size
  require network.nodes[source].site is not :field(_)
  claim network.passes_through(source, at) == period.reaches(network.name(source), network.name(at))

  if network.passes_through(source, at) { route_by_name(network, period, source, at, source) }
  prove every pipes: Size {
    not period.leads_to(network.name(source), network.name(at), pipes)
      or network.passes_through(source, at)
  } by {
    if period.leads_to(network.name(source), network.name(at), pipes) {
      route_by_node(network, period, source, at, pipes)
    }
  }
}

// The junctions and fields whose streams pass a node are those whose names lead to it.
pub proof fn upstream_by_name(network: Network, period: Period, at: Size) {
  require network.follows(period) and at < network.nodes.size
  require network.nodes[at].site is not :field(_)
  claim every j, junction in period.junctions {
    network.passes_through(network.junction_nodes[j], at)
      == period.reaches(junction.name, network.name(at))
  } by {
    routes_agree(network, period, network.junction_nodes[j], at)
  }

  claim every f, field in period.fields {
    network.passes_through(network.field_nodes[f], at)
      == period.is_on_route(field, network.name(at))
  } by {
    routes_agree(network, period, network.nodes[network.field_nodes[f]].downstream, at)
  }
}

// Whether the stream from `source` has got to `at`, once the nodes from `done` up have passed
// theirs on.
spec fn Network.has_reached(self, source: Int, at: Int, done: Int) -> Bool {
  decreases max(source, 0)

  if source == at { return true }
  0 < done <= source < @nodes.size and @has_reached(@nodes[source].downstream, at, done)
}

spec fn Network.total_reached(self, sources: [Size], amounts: [i128], at: Int, done: Int) -> Int {
  range_list(0, min(sources.size, amounts.size))
    .sum(i => if @has_reached(sources[i], at, done) { amounts[i] } else { 0 })
}

proof fn passes_on(network: Network, source: Int, at: Int, next: Int) {
  require 0 < next < network.nodes.size
  claim Int(network.has_reached(source, at, next))
    == Int(network.has_reached(source, at, next + 1))
      + Int(at == network.nodes[next].downstream and network.has_reached(source, next, next + 1))
  decreases max(source, 0)

  if next <= source < network.nodes.size {
    passes_on(network, network.nodes[source].downstream, at, next)
  }
}

proof fn totals_pass_on(network: Network, sources: [Size], amounts: [i128], next: Int) {
  require 0 < next < network.nodes.size and sources.size == amounts.size
  claim every at in 0..network.nodes.size {
    network.total_reached(sources, amounts, at, next)
      == network.total_reached(sources, amounts, at, next + 1)
        + if at == network.nodes[next].downstream {
          network.total_reached(sources, amounts, next, next + 1)
        } else {
          0
        }
  } by {
    prove every source in sources {
      Int(network.has_reached(source, at, next))
        == Int(network.has_reached(source, at, next + 1)) + Int(
          at == network.nodes[next].downstream and network.has_reached(source, next, next + 1)
        )
    } by {
      passes_on(network, source, at, next)
    }
  }
}

proof fn all_have_reached(network: Network) {
  claim every source: Int, at: Int {
    network.has_reached(source, at, 1) == network.passes_through(source, at)
  } by {
    has_passed(network, source, at)
  }
}

proof fn has_passed(network: Network, source: Int, at: Int) {
  claim network.has_reached(source, at, 1) == network.passes_through(source, at)
  decreases max(source, 0)

  if 0 < source < network.nodes.size { has_passed(network, network.nodes[source].downstream, at) }
}
