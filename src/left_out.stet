// Reports the traces that were left out of the analyses of products and fuel.
part proofs/left_out

import json { Json }
import ./allocation { is_reported, reports_traces, was_supplied }
import ./composition { Component }
import ./ledger { Ledger, has_suppliers }
import ./mass { Kg }
import ./network { Network, upstream_by_name }
import ./period { Period }
import ./supply { has_supplied }

// `site` names the terminal, or for fuel, which has no `product`, the junction that burned it.
pub data LeftOut is Json { site: Text, product: Text?, component: Text, kg: Kg }

// The ledgers give a component only to the fields that supplied it. So if an analysis shows one
// that no field upstream did, and the period was still settled, it was left out.
pub fn list_left_out(period: Period, network: Network, ledgers: [Ledger]) -> List<LeftOut> {
  proved require network.follows(period) and knows_suppliers(ledgers, network, period)
  claim reports_traces(result, period)

  components = period.components
  var all = List<LeftOut>()
  for done, product in period.terminal.products {
    invariant every earlier in period.terminal.products[..done] {
      is_reported(
        all,
        period,
        period.terminal.name,
        earlier.name,
        earlier.composition.split(earlier.kg, components),
      )
    }

    stated = product.composition.split(product.kg, components)
    proof suppliers_by_name(ledgers, network, period, 0)
    is_supplied = ledgers.map(ledger => ledger.is_supplied[0])
    all.append(unsupplied(period, period.terminal.name, product.name, stated, is_supplied))
  }

  for j, junction in period.junctions {
    invariant every earlier in period.junctions[..j] {
      if earlier.fuel is some(fuel) and fuel.composition is some(composition) {
        is_reported(all, period, earlier.name, none, composition.split(fuel.kg, components))
      }
    }

    fuel = junction.fuel else continue
    composition = fuel.composition else continue
    stated = composition.split(fuel.kg, components)
    at = network.junction_nodes[j]
    proof suppliers_by_name(ledgers, network, period, at)
    is_supplied = ledgers.map(ledger => ledger.is_supplied[at])
    all.append(unsupplied(period, junction.name, none, stated, is_supplied))
  }

  all
}

fn unsupplied(
  period: Period,
  site: Str,
  product: Str?,
  stated: [Kg],
  is_supplied: [Bool],
) -> List<LeftOut> {
  proved require stated.size == is_supplied.size == period.components.size
  proved require every c, component in period.components {
    not is_supplied[c] or was_supplied(period, site, component)
  }

  claim is_reported(result, period, site, product, stated)

  var lines = List<LeftOut>()
  for c, kg in stated {
    if kg > 0 and not is_supplied[c] {
      lines.push(LeftOut { site, product, component: period.components[c].name, kg })
    }
  }

  lines
}
