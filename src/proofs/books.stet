// Carries the rules over from the ledgers, which go by node, to the names.
part of books

proof fn balances_keep_rule(books: Books, balances: Map<Text, Balance>) {
  require books.shows_balances(balances, books.network.nodes.size)
  claim all_balance(balances, books.period)

  period = books.period
  nodes = books.network.nodes
  prove balances.get(books.name(0)) is some(terminal) and terminal.fuel.values().sum() == 0
  prove every at, node in nodes {
    node.site is :field(_)
      or books.name(at) == period.terminal.name
      or period.junctions.any(known => known.name == books.name(at))
  }

  prove every name, balance in balances {
    balance.is_balanced(period)
      and every inlet, _ in balance.inflows { period.has_pipe(inlet, name) }
      and (name == period.terminal.name or period.junctions.any(known => known.name == name))
  }

  prove every j, junction in period.junctions {
    balances.get(junction.name) is some(balance)
      and balance.fuel.values().sum() == (junction.fuel?.kg else 0)
      and balance.has_no_stock(period.components)
      and balances.get(junction.flows_to) is some(next)
      and next.receives(balance.outflow, junction.name, period.components)
  } by {
    at = books.network.junction_nodes[j]
    prove books.name(at) == junction.name and nodes[at].site.flows_to() == junction.flows_to
    if balances.get(junction.name) is some(balance) {
      prove books.is_balance_at(balance, at)
      outflow_arrives(books, balances, at, balance.outflow)
    }
  }
}

proof fn outflow_arrives(books: Books, balances: Map<Text, Balance>, at: Size, sent: Masses) {
  require books.shows_balances(balances, books.network.nodes.size)
  require 0 < at < books.network.nodes.size
  require every c, component in books.period.components {
    kg_of(sent, component.name) == books.ledgers[c].outflows[at]
  }

  claim balances.get(books.network.nodes[at].site.flows_to()) is some(next)
    and next.receives(sent, books.name(at), books.period.components)

  downstream = books.network.nodes[at].downstream
  prove books.name(downstream) == books.network.nodes[at].site.flows_to()
}

proof fn field_names_differ(books: Books) {
  claim books.period.fields.all_distinct(field => field.name)

  prove every f, field in books.period.fields {
    books.name(books.network.field_nodes[f]) == field.name
  }
}

proof fn field_accounts_fit(books: Books, f: Size) {
  require f < books.period.fields.size
  claim books.can_name(books.period.fields[f], books.field_accounts(f))

  prove every c, account in books.field_accounts(f) {
    every charge in account.fuel { books.can_charge(books.period.fields[f], charge) }
  } by {
    charges_are_on_route(books, f, c)
  }
}

proof fn well_accounts_fit(books: Books, f: Size, w: Size) {
  require f < books.period.fields.size and w < books.period.fields[f].wells.size
  claim books.can_name(books.period.fields[f], books.well_accounts(f, w))

  at = books.network.field_nodes[f]
  prove every c, account in books.well_accounts(f, w) {
    every charge in account.fuel { books.can_charge(books.period.fields[f], charge) }
  } by {
    charges_are_on_route(books, f, c)
    of_field = books.ledgers[c].accounts[at]
    prove of_field.is_made_of(books.ledgers[c].wells[at])
  }
}

proof fn closed_well_is_empty(books: Books, share: Share, f: Size, w: Size) {
  require f < books.period.fields.size and w < books.period.fields[f].wells.size
  require books.shows(share, books.well_accounts(f, w))
  claim books.period.fields[f].wells[w].hours_open > 0 or share.produced.values().sum() == 0

  prove books.period.fields[f].wells[w].hours_open > 0
    or every account in books.well_accounts(f, w) { account.produced == 0 }
}

proof fn charges_are_on_route(books: Books, f: Size, c: Size) {
  require f < books.period.fields.size and c < books.ledgers.size
  claim every charge in books.ledgers[c].accounts[books.network.field_nodes[f]].fuel {
    books.can_charge(books.period.fields[f], charge)
  } by {
    charge_is_on_route(books, f, c, charge)
  }
}

proof fn charge_is_on_route(books: Books, f: Size, c: Size, charge: Charge) {
  require f < books.period.fields.size and c < books.ledgers.size
  require books.ledgers[c].accounts[books.network.field_nodes[f]].fuel.has(charge)
  claim books.can_charge(books.period.fields[f], charge)

  at = books.network.field_nodes[f]
  ledger = books.ledgers[c]
  downstream = books.network.nodes[at].downstream
  prove books.network.passes_through(at, charge.compressor)

  // A field burns no fuel itself, so the compressor is further down.
  prove books.ledgers.sum(other => other.fuel[at]) == 0
  prove ledger.fuel[at] == 0
  nobody_is_charged(ledger.accounts, at)
  if charge.kg > 0 {
    route_by_name(books.network, books.period, downstream, charge.compressor, downstream)
  }
}

proof fn nobody_is_charged(accounts: [Account], at: Size) {
  require accounts.sum(account => charged_by(account.fuel, at)) == 0
  claim every account in accounts {
    every charge in account.fuel { charge.compressor != at or charge.kg == 0 }
  }
}
