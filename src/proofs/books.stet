// Carries the rules over from the ledgers, which go by node, to the names.
part of books

proof fn balances_keep_rule(books: Books, balances: Map<Text, Balance>) {
  require books.shows_balances(balances, books.network.nodes.size)
  claim all_balance(balances, books.period)

  period = books.period
  nodes = books.network.nodes
  prove balances.get(books.name(0)) is some(terminal) and terminal.fuel.values().sum() == 0
  prove every at, node in nodes {
    node.site is :field(_)
      or books.name(at) == period.terminal.name
      or period.junctions.any(known => known.name == books.name(at))
  }

  prove every name, balance in balances {
    balance.is_balanced(period.components)
      and every inlet, _ in balance.inflows { period.has_pipe(inlet, name) }
      and (name == period.terminal.name or period.junctions.any(known => known.name == name))
  }

  prove every j, junction in period.junctions {
    balances.get(junction.name) is some(balance)
      and balance.fuel.values().sum() == (junction.fuel?.kg else 0)
      and balances.get(junction.flows_to) is some(next)
      and next.receives(balance.outflow, junction.name, period.components)
  } by {
    at = books.network.junction_nodes[j]
    prove books.name(at) == junction.name and nodes[at].site.flows_to() == junction.flows_to
    if balances.get(junction.name) is some(balance) {
      prove books.is_balance_at(balance, at)
      outflow_arrives(books, balances, at, balance.outflow)
    }
  }
}

proof fn outflow_arrives(books: Books, balances: Map<Text, Balance>, at: Size, sent: Masses) {
  require books.shows_balances(balances, books.network.nodes.size)
  require 0 < at < books.network.nodes.size
  require every c, component in books.period.components {
    kg_of(sent, component.name) == books.ledgers[c].outflows[at]
  }

  claim balances.get(books.network.nodes[at].site.flows_to()) is some(next)
    and next.receives(sent, books.name(at), books.period.components)

  downstream = books.network.nodes[at].downstream
  prove books.name(downstream) == books.network.nodes[at].site.flows_to()
  prove balances.get(books.name(downstream)) is some(next) and books.is_balance_at(next, downstream)
}
