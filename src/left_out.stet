// Reports the traces that were left out of the analyses of products and fuel.
part proofs/left_out

import json { Json }
import ./allocation { counts_as_supplied, is_reported, reports_fuel_traces, reports_product }
import ./allocation { was_supplied }
import ./composition { Component }
import ./ledger { Ledger, has_suppliers }
import ./mass { Kg }
import ./network { Network, upstream_by_name }
import ./period { Period }
import ./stock { Opening }
import ./supply { has_supplied }

// `site` names the terminal, or for fuel, which has no `product`, the junction that burned it.
pub data LeftOut is Json { site: Text, product: Text?, component: Text, kg: Kg }

pub spec fn reports_traces(
  left_out: [LeftOut],
  period: Period,
  opening: Opening,
  ledgers: [Ledger],
) -> Bool {
  reports_fuel_traces(left_out, period, opening.holdings)
    and every j, product in period.terminal.products {
      reports_product(left_out, period, opening.holdings, product, landed_in(ledgers, j))
    }
}

pub spec fn landed_in(ledgers: [Ledger], product: Int) -> [Int] {
  ledgers.map(ledger => ledger.products.get(product) else 0)
}

// The ledgers give a component only to the fields that supplied it or had it in stock. So if an
// analysis shows one that doesn't count as supplied, and the period was still settled, whatever
// didn't land from stock was left out.
pub fn list_left_out(
  period: Period,
  opening: Opening,
  network: Network,
  ledgers: [Ledger],
) -> List<LeftOut> {
  proved require network.follows(period) and knows_suppliers(ledgers, network, period)
  claim reports_traces(result, period, opening, ledgers)

  components = period.components
  is_in_stock = opening.covers_products(period)
  var all = List<LeftOut>()
  for done, product in period.terminal.products {
    invariant every j, earlier in period.terminal.products[..done] {
      reports_product(all, period, opening.holdings, earlier, landed_in(ledgers, j))
    }

    stated = product.composition.split(product.kg, components)
    proof suppliers_by_name(ledgers, network, period, 0)
    is_supplied = List.filled_by(ledgers.size, c => ledgers[c].is_supplied[0] or is_in_stock[c])
    missing = List.filled_by(ledgers.size, c => stated[c] - ledgers[c].products[done])
    all.append(
      unsupplied(period, opening, period.terminal.name, product.name, missing, is_supplied)
    )
  }

  for j, junction in period.junctions {
    invariant every earlier in period.junctions[..j] {
      if earlier.fuel is some(fuel) and fuel.composition is some(composition) {
        is_reported(
          all,
          period,
          opening.holdings,
          earlier.name,
          none,
          composition.split(fuel.kg, components),
        )
      }
    }

    fuel = junction.fuel else continue
    composition = fuel.composition else continue
    stated = composition.split(fuel.kg, components)
    at = network.junction_nodes[j]
    proof suppliers_by_name(ledgers, network, period, at)
    is_supplied = ledgers.map(ledger => ledger.is_supplied[at])
    all.append(unsupplied(period, opening, junction.name, none, stated, is_supplied))
  }

  all
}

fn unsupplied(
  period: Period,
  opening: Opening,
  site: Str,
  product: Str?,
  missing: [Int],
  is_supplied: [Bool],
) -> List<LeftOut> {
  proved require missing.size == is_supplied.size == period.components.size
  proved require every c, counts in is_supplied {
    not counts or counts_as_supplied(period, opening.holdings, site, c)
  }

  claim is_reported(result, period, opening.holdings, site, product, missing)

  var lines = List<LeftOut>()
  for c, kg in missing {
    if kg > 0 and not is_supplied[c] {
      lines.push(LeftOut { site, product, component: period.components[c].name, kg })
    }
  }

  lines
}
