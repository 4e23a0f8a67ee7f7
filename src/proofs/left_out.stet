// Shows that where a ledger counts its component as supplied, a field on that route supplied it.
part of left_out

pub spec fn knows_suppliers(ledgers: [Ledger], network: Network, period: Period) -> Bool {
  ledgers.size == period.components.size and every c, ledger in ledgers {
    has_suppliers(ledger.is_supplied, network, period.components[c])
  }
}

pub proof fn suppliers_by_name(ledgers: [Ledger], network: Network, period: Period, at: Size) {
  require network.follows(period) and knows_suppliers(ledgers, network, period)
  require at < network.nodes.size and network.nodes[at].site is not :field(_)
  claim every c, component in period.components {
    not ledgers[c].is_supplied[at] or was_supplied(period, network.name(at), component)
  } by {
    upstream_by_name(network, period, at)
    if ledgers[c].is_supplied[at] {
      finds_supplier(ledgers[c].is_supplied, network, period, component, at, at)
    }
  }
}

// Follows the supplied inlets outward from `from`, which passes through `at`, until it finds a
// field.
proof fn finds_supplier(
  is_supplied: [Bool],
  network: Network,
  period: Period,
  component: Component,
  from: Size,
  at: Size,
) {
  require network.follows(period) and has_suppliers(is_supplied, network, component)
  require from < network.nodes.size and is_supplied[from] and network.passes_through(from, at)
  claim any f, field in period.fields {
    network.passes_through(network.field_nodes[f], at) and has_supplied(field, component)
  }

  decreases network.nodes.size - from

  node = network.nodes[from]
  if is_supplied[node.first_inlet..node.end_inlet].find(true) is some(offset) {
    finds_supplier(is_supplied, network, period, component, node.first_inlet + offset, at)
  }
}
