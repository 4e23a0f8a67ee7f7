// Checks a period and allocates it, a step at a time. If there are several reasons to refuse it,
// the order of these steps decides which one is given.
import ./allocation { has_no_failed_meter, is_allowed, lands_if_short, names_are_known }
import ./allowance { check_allowances }
import ./balance { find_arrived, work_backward }
import ./books { Books }
import ./evidence { Evidence, gather_evidence }
import ./failed_meter { check_meters }
import ./ledger { Ledger }
import ./network { Network }
import ./period { Period, check_total }
import ./problem { Problem }
import ./stock { Holding, Opening }
import ./survey { fuel_reading, survey }
import ./traces { check_origins, has_origins, knows_suppliers, list_left_out, split_products }

pub fn settle(period: Period, holdings: [Holding]?) -> Books {
  claim if succeeds {
    identical(result.period, period) and has_no_failed_meter(period)
  }

  claim if succeeds {
    (holdings is none) == (period.terminal.stock is none)
      and result.opening.holdings == (holdings else [])
      and names_are_known(result.opening.holdings, period)
  }

  period.check()
  network = Network(period)
  check_meters(period, network)
  opening = Opening(period, holdings)

  outlooks = survey(network, period.components)
  products = split_products(period, opening, outlooks[0].outflow.is_supplied())
  evidence = gather_evidence(period, network, opening, outlooks, products)
  ledgers = evidence.map(of_one => settle_component(network, of_one))

  // The next period has to be able to open with the closing stock.
  check_total(closing_place, ledgers.sum(ledger => i128(ledger.closing)))
  check_allowances(period, opening, ledgers.map(ledger => ledger.products.sum()))

  left_out = list_left_out(period, network, products, outlooks.map(outlook => outlook.fuel))
  Books(period, opening, network, ledgers, left_out)
}

const closing_place = "closing stock"

fn settle_component(network: Network, evidence: Evidence) -> Ledger {
  proved require evidence.is_about(network)
  claim if succeeds {
    result.keeps_rules(network, evidence.component) and result.records(evidence)
  }

  claim if succeeds { has_origins(evidence) }
  claim if succeeds {
    evidence.closing_reading is not none or result.closing <= result.opening
  }

  arrived = find_arrived(network, evidence.readings, evidence.fuel, evidence.line())
    else fail Problem { place: closing_place, fault: :too_much }
  check_origins(network, evidence)

  outflows = work_backward(network, evidence.readings, evidence.fuel, arrived)
  Ledger(network, evidence, outflows)
}

// There's a ledger for each component of a sound period, and they keep the rules between them.
pub spec fn are_settled(
  ledgers: [Ledger],
  period: Period,
  opening: Opening,
  network: Network,
) -> Bool {
  period.is_sound()
    and network.follows(period)
    and ledgers.size == period.components.size
    and every c, ledger in ledgers {
      ledger.products.size == period.terminal.products.size
        and ledger.keeps_rules(network, period.components[c])
        and ledger.opens_with(network, period.components[c].name, opening)
    }
    and (period.terminal.stock is not none
      or every ledger in ledgers { ledger.opening == 0 and ledger.closing == 0 })
    and every j, product in period.terminal.products {
      ledgers.sum(ledger => ledger.products[j]) == product.kg
    }
    and every at, node in network.nodes {
      ledgers.sum(ledger => ledger.fuel[at]) == fuel_reading(node.site)
    }
    and knows_suppliers(ledgers, network, period)
    and every c, ledger in ledgers {
      is_allowed(period, opening.holdings, c, ledger.products.sum())
        and (ledger.is_supplied[0]
          or lands_if_short(period, opening.holdings, c, ledger.products.sum()))
    }
}
