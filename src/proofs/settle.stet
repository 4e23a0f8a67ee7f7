// Shows that ledgers which each settle one component keep the rules between them.
part of settle

// There's a ledger for each component of a sound period, and they keep the rules between them.
pub spec fn are_settled(
  ledgers: [Ledger],
  period: Period,
  opening: Opening,
  network: Network,
) -> Bool {
  period.is_sound()
    and network.follows(period)
    and ledgers.size == period.components.size
    and every c, ledger in ledgers {
      ledger.products.size == period.terminal.products.size
        and ledger.keeps_rules(network, period.components[c])
        and ledger.opens_with(network, period.components[c].name, opening)
    }
    and (period.terminal.stock is not none
      or every ledger in ledgers { ledger.opening == 0 and ledger.closing == 0 })
    and every j, product in period.terminal.products {
      ledgers.sum(ledger => ledger.products[j]) == product.kg
    }
    and every at, node in network.nodes {
      ledgers.sum(ledger => ledger.fuel[at]) == fuel_reading(node.site)
    }
    and every c, ledger in ledgers {
      is_allowed(period, opening.holdings, c, ledger.products.sum())
        and (was_supplied(period, period.terminal.name, period.components[c])
          or lands_if_short(period, opening.holdings, c, ledger.products.sum()))
    }
}

spec fn settles(ledger: Ledger, evidence: Evidence, network: Network) -> Bool {
  ledger.keeps_rules(network, evidence.component)
    and ledger.records(evidence)
    and has_origins(evidence)
    and (evidence.closing_reading is not none or ledger.closing <= ledger.opening)
}

proof fn supplied_nodes_are_fed(evidence: Evidence, network: Network) {
  require evidence.is_about(network)
  claim every at, is_supplied in evidence.is_supplied {
    not is_supplied or is_fed(network, evidence.readings, at)
  }
}

proof fn ledgers_are_settled(
  ledgers: [Ledger],
  evidence: [Evidence],
  period: Period,
  network: Network,
  opening: Opening,
  outlooks: [Outlook],
  products: [Split],
) {
  require period.is_sound() and network.follows(period)
  require is_survey_of(outlooks, network, period.components)
  require are_product_splits(
    products,
    period,
    opening.holdings,
    outlooks[0].outflow.supplied.map(part => part is not none),
  )
  require is_gathered(evidence, period, network, opening, outlooks, products)
  require ledgers.size == evidence.size
    and every c, ledger in ledgers { settles(ledger, evidence[c], network) }
  require period.terminal.stock is not none or opening.holdings.is_empty()
  require every c, ledger in ledgers {
    is_allowed(period, opening.holdings, c, ledger.products.sum())
  }

  claim are_settled(ledgers, period, opening, network)

  prove every c, ledger in ledgers { not opening.holdings.is_empty() or ledger.opening == 0 } by {
    prove not opening.holdings.is_empty() or every wells in evidence[c].opening { wells.sum() == 0 }
  }

  prove every j, product in period.terminal.products {
    ledgers.sum(ledger => ledger.products[j]) == product.kg
  }

  prove every at, node in network.nodes {
    ledgers.sum(ledger => ledger.fuel[at]) == fuel_reading(node.site)
  } by {
    prove every c, ledger in ledgers { ledger.fuel[at] == outlooks[at].fuel.kept[c] }
  }

  prove every c, ledger in ledgers {
    was_supplied(period, period.terminal.name, period.components[c])
      or lands_if_short(period, opening.holdings, c, ledger.products.sum())
  } by {
    supplied_by_name(evidence[c], network, period, 0)
    prove ledger.products.sum() == products.sum(split => split.kept[c])
  }
}

proof fn splits_are_reported(
  lines: [LeftOut],
  ledgers: [Ledger],
  evidence: [Evidence],
  period: Period,
  network: Network,
  opening: Opening,
  outlooks: [Outlook],
  products: [Split],
) {
  require period.is_sound() and network.follows(period)
  require is_survey_of(outlooks, network, period.components)
  require are_product_splits(
    products,
    period,
    opening.holdings,
    outlooks[0].outflow.supplied.map(part => part is not none),
  )
  require is_gathered(evidence, period, network, opening, outlooks, products)
  require ledgers.size == evidence.size
    and every c, ledger in ledgers { settles(ledger, evidence[c], network) }
  require can_split_products(period)
  require lists_all(lines, period, network, products, outlooks.map(outlook => outlook.fuel))
  claim reports_left_out(lines, period, opening.holdings, ledgers)

  prove every j, product in period.terminal.products {
    reports_product(lines, period, opening.holdings, product, landed_in(ledgers, j))
  } by {
    prove every c, component in period.components {
      not evidence[c].is_supplied[0] or was_supplied(period, period.terminal.name, component)
    } by {
      supplied_by_name(evidence[c], network, period, 0)
    }
  }

  prove every j, junction in period.junctions {
    if junction.fuel is some(fuel) and fuel.composition is some(composition) {
      stated = composition.split(fuel.kg, period.components)
      is_reported(lines, period, opening.holdings, junction.name, none, stated)
    }
  } by {
    at = network.junction_nodes[j]
    prove if junction.fuel is some(fuel) {
      is_split_of(outlooks[at].fuel, fuel, outlooks[at].outflow.supplied, period.components)
    }

    prove every c, component in period.components {
      was_supplied(period, junction.name, component)
        or outlooks[at].outflow.supplied[c] is none and outlooks[at].fuel.kept[c] == 0
    } by {
      supplied_by_name(evidence[c], network, period, at)
    }
  }
}
