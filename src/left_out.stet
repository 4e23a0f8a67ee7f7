// Reports the traces that were left out of the analyses of products and fuel.
import json { Json }
import ./composition { Component }
import ./ledger { Ledger }
import ./mass { Kg }
import ./network { Network }
import ./period { Period }

// `site` names the terminal, or for fuel, which has no `product`, the junction that burned it.
pub data LeftOut is Json { site: Text, product: Text?, component: Text, kg: Kg }

// The ledgers give a component only to the fields that supplied it. So if an analysis shows one
// that no field upstream did, and the period was still settled, it was left out.
pub fn list_left_out(period: Period, network: Network, ledgers: [Ledger]) -> List<LeftOut> {
  components = period.components
  var all = List<LeftOut>()
  for product in period.terminal.products {
    stated = product.composition.split(product.kg, components)
    is_supplied = ledgers.map(ledger => ledger.is_supplied[0])
    all.append(unsupplied(period.terminal.name, product.name, stated, is_supplied, components))
  }

  for j, junction in period.junctions {
    fuel = junction.fuel else continue
    composition = fuel.composition else continue
    stated = composition.split(fuel.kg, components)
    is_supplied = ledgers.map(ledger => ledger.is_supplied[network.junction_nodes[j]])
    all.append(unsupplied(junction.name, none, stated, is_supplied, components))
  }

  all
}

fn unsupplied(
  site: Str,
  product: Str?,
  stated: [Kg],
  is_supplied: [Bool],
  components: [Component],
) -> List<LeftOut> {
  var lines = List<LeftOut>()
  for c, kg in stated {
    if kg > 0 and not is_supplied[c] {
      lines.push(LeftOut { site, product, component: components[c].name, kg })
    }
  }

  lines
}
