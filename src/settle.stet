// Checks a period and allocates it, a step at a time. If there are several reasons to refuse it,
// the order of these steps decides which one is given.
part proofs/settle

import ./allocation { has_no_failed_meter, is_allowed, is_reported, lands_if_short }
import ./allocation { names_are_known, reports_product, was_supplied }
import ./allowance { check_allowances }
import ./balance { find_arrived, is_fed, work_backward }
import ./books { Books }
import ./compressor { is_split_of }
import ./evidence { Evidence, gather_evidence, is_gathered }
import ./failed_meter { check_meters }
import ./ledger { Ledger }
import ./network { Network }
import ./period { Period, check_total }
import ./problem { Problem }
import ./stock { Holding, Opening }
import ./survey { Outlook, fuel_reading, is_survey_of, survey }
import ./traces { LeftOut, Split, are_product_splits, can_split_products, check_origins }
import ./traces { has_origins, landed_in, list_left_out, lists_all, reports_left_out }
import ./traces { split_products, supplied_by_name }

pub fn settle(period: Period, holdings: [Holding]?) -> Books {
  claim if succeeds {
    identical(result.period, period) and has_no_failed_meter(period)
  }

  claim if succeeds {
    (holdings is none) == (period.terminal.stock is none)
      and result.opening.holdings == (holdings else [])
      and names_are_known(result.opening.holdings, period)
  }

  period.check()
  network = Network(period)
  check_meters(period, network)
  opening = Opening(period, holdings)

  outlooks = survey(network, period.components)
  products = split_products(period, opening, outlooks[0].outflow.is_supplied())
  evidence = gather_evidence(period, network, opening, outlooks, products)
  ledgers = evidence.map(of_one => settle_component(network, of_one))

  // The next period has to be able to open with the closing stock.
  check_total(closing_place, ledgers.sum(ledger => i128(ledger.closing)))
  check_allowances(period, opening, ledgers.map(ledger => ledger.products.sum()))

  left_out = list_left_out(period, network, products, outlooks.map(outlook => outlook.fuel))
  proof ledgers_are_settled(ledgers, evidence, period, network, opening, outlooks, products)
  proof splits_are_reported(
    left_out, ledgers, evidence, period, network, opening, outlooks, products,
  )
  Books(period, opening, network, ledgers, left_out)
}

const closing_place = "closing stock"

fn settle_component(network: Network, evidence: Evidence) -> Ledger {
  proved require evidence.is_about(network)
  claim if succeeds { settles(result, evidence, network) }

  arrived = find_arrived(network, evidence.readings, evidence.fuel, evidence.line())
    else fail Problem { place: closing_place, fault: :too_much }
  check_origins(network, evidence)

  proof supplied_nodes_are_fed(evidence, network)
  outflows = work_backward(network, evidence.readings, evidence.fuel, arrived)
  Ledger(network, evidence, outflows)
}
