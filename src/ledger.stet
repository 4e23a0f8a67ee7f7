// Allocates each component from shore back to the wells. The spec's rules are claimed here by
// node, and in rules.stet by name.
import ./account { Account, Drawdown, deliver, draw_down, total_of }
import ./balance { Unsupplied, is_balanced, work_backward }
import ./composition { Component }
import ./estimate { Estimate }
import ./fuel { charge_fuel, charged_by, covers, fuel_is_covered, is_on_route }
import ./mass { Kg }
import ./network { Network }
import ./period { Product }
import ./problem { Problem }
import ./stream
import ./supply { has_supplied, well_estimates }
import ./survey { Outlook, describes, fuel_reading, survey }

// One component's allocation. All but `products` are by node. Only a field's account isn't zero.
// `is_supplied` says whether a field at the node or upstream of it supplied the component.
pub data Ledger {
  products: List<Kg>,
  is_supplied: List<Bool>,
  outflows: List<Kg>,
  fuel: List<Kg>,
  accounts: List<Account>,
  wells: List<List<Account>>,
}

// Rule 1. The terminal's outflow is its products, and a field's is what it produced.
pub spec fn Ledger.balances(self, network: Network) -> Bool {
  @outflows.size == @fuel.size == @accounts.size == @wells.size == network.nodes.size
    and @outflows[0] == @products.sum()
    and every at, node in network.nodes {
      is_balanced(node, @outflows, @outflows[at], @fuel[at])
        and @accounts[at].produced == if node.site is :field(_) { @outflows[at] } else { 0 }
    }
}

// Rules 2 and 3. An account is whole, so one that produced nothing has no fuel or product either.
pub spec fn Ledger.credits_only_suppliers(self, network: Network, component: Component) -> Bool {
  @accounts.size == @wells.size == network.nodes.size and every at, node in network.nodes {
    if node.site is :field(field) {
      (has_supplied(field, component) or @accounts[at].produced == 0)
        and @wells[at].size == field.wells.size
        and every w, well in field.wells { well.hours_open > 0 or @wells[at][w].produced == 0 }
    }
  }
}

// A node only counts as supplied if the field that's there supplied the component, or an inlet is.
pub spec fn has_suppliers(is_supplied: [Bool], network: Network, component: Component) -> Bool {
  is_supplied.size == network.nodes.size and every at, node in network.nodes {
    not is_supplied[at]
      or node.site is :field(field) and has_supplied(field, component)
      or any inlet in node.first_inlet..node.end_inlet { is_supplied[inlet] }
  }
}

// Rule 4.
pub spec fn Ledger.charges_fuel_fairly(self, network: Network) -> Bool {
  every at, account in @accounts { is_on_route(account.fuel, network, at) }
    and every at, kg in @fuel { @accounts.sum(account => charged_by(account.fuel, at)) == kg }
}

// Each product is divided exactly among the fields, and each field's account among its wells.
pub spec fn Ledger.is_traced(self) -> Bool {
  @accounts.size == @wells.size
    and every at, account in @accounts {
      account.is_whole()
        and account.products.size == @products.size
        and account.is_made_of(@wells[at])
    }
    and every j, kg in @products { @accounts.sum(account => account.products[j]) == kg }
}

pub spec fn Ledger.keeps_rules(self, network: Network, component: Component) -> Bool {
  @balances(network)
    and @credits_only_suppliers(network, component)
    and @charges_fuel_fairly(network)
    and @is_traced()
}

// Returns a ledger for each component.
pub fn settle(network: Network, components: [Component], products: [Product]) -> List<Ledger> {
  proved require every node in network.nodes {
    if node.site is :field(field) { field.has_source() }
  }

  claim if succeeds {
    result.size == components.size and every c, ledger in result {
      ledger.products.size == products.size and ledger.keeps_rules(network, components[c])
    }
  }

  claim if succeeds {
    every c, ledger in result { has_suppliers(ledger.is_supplied, network, components[c]) }
  }

  // The components add up to what the shore meters and the fuel meters read.
  claim if succeeds {
    every j, product in products { result.sum(ledger => ledger.products[j]) == product.kg }
      and every at, node in network.nodes {
        result.sum(ledger => ledger.fuel[at]) == fuel_reading(node.site)
      }
  }

  outlooks = survey(network, components)
  landed = products.map(product => {
    product.composition.split_without_trace(
      product.kg,
      components,
      stream.carried(outlooks[0].supplied),
    )
  })

  tests = network.nodes.map(node => {
    :field(field) = node.site else return List.filled(components.size, List<Estimate?>())
    well_estimates(field, components)
  })

  var ledgers = List<Ledger>()
  for c, component in components {
    invariant ledgers.size == c

    invariant every j, parts in landed {
      ledgers.sum(ledger => ledger.products[j]) == parts[..c].sum()
    }

    invariant every at, outlook in outlooks {
      ledgers.sum(ledger => ledger.fuel[at]) == outlook.fuel[..c].sum()
    }

    evidence = Evidence {
      products: landed.map(parts => parts[c]),
      is_supplied: outlooks.map(outlook => outlook.supplied[c] is not none),
      readings: outlooks.map(outlook => outlook.readings[c]),
      fuel: outlooks.map(outlook => outlook.fuel[c]),
      wells: tests.map(by_component => by_component[c]),
      opening: tests.map(by_component => List.filled(by_component[c].size, 0)),
    }

    prove has_suppliers(evidence.is_supplied, network, component)
    ledgers.push(settle_component(network, component, evidence))
  }

  ledgers
}

// What was measured of one component. It's laid out as a Ledger is.
type Evidence {
  products: List<Kg>,
  is_supplied: List<Bool>,
  readings: List<List<Estimate>>,
  fuel: List<Kg>,
  wells: List<List<Estimate?>>,
  opening: List<List<Kg>>,
}

spec fn Evidence.is_about(self, network: Network, component: Component) -> Bool {
  @readings.size == @fuel.size == @wells.size == @opening.size == network.nodes.size
    and every at, held in @opening { held.size == @wells[at].size }
    and every at, node in network.nodes {
      if node.site is :field(field) {
        (has_supplied(field, component) or @readings[at].is_empty())
          and @fuel[at] == 0
          and (@readings[at].is_empty() or @wells[at].any(well => well is not none))
          and @wells[at].size == field.wells.size
          and every w, well in field.wells { well.hours_open > 0 or @wells[at][w] is none }
      }
    }
}

fn settle_component(network: Network, component: Component, evidence: Evidence) -> Ledger {
  proved require evidence.is_about(network, component)
  claim if succeeds { result.keeps_rules(network, component) }
  claim if succeeds {
    result.products == evidence.products
      and result.fuel == evidence.fuel
      and result.is_supplied == evidence.is_supplied
  }

  outflows = work_backward(
    network,
    evidence.readings,
    evidence.fuel,
    evidence.products.sum(),
  ) catch Unsupplied { at, kg } {
    fail Problem { place: network.nodes[at].site.place(), fault: :unsupplied(component.name, kg) }
  }

  produced: List<Kg> = List.filled_by(outflows.size, at => {
    if network.nodes[at].site is :field(_) { outflows[at] } else { 0 }
  })

  proof fuel_is_covered(network, outflows, produced, evidence.fuel)
  stock = draw_down(evidence.opening, evidence.products.sum())
  accounts = follow_to_shore(network, produced, evidence.fuel, stock, evidence.products)
  wells =
    List.filled_by(accounts.size, at => accounts[at].trace_to_wells(evidence.wells[at], stock[at]))
  Ledger {
    products: evidence.products,
    is_supplied: evidence.is_supplied,
    outflows,
    fuel: evidence.fuel,
    accounts,
    wells,
  }
}

// Takes the fuel out of what each node produced, and makes up the products from its wells' opening
// stock and from what's left.
fn follow_to_shore(
  network: Network,
  produced: [Kg],
  fuel: [Kg],
  stock: [List<Drawdown>],
  products: [Kg],
) -> List<Account> {
  proved require covers(network, produced, fuel) and stock.size == produced.size
  proved require 0
    <= products.sum() - stock.sum(row => row.sum(well => well.landed))
    <= produced.sum() - fuel.sum()
  claim result.size == produced.size
  claim every at, account in result {
    account.produced == produced[at]
      and account.is_whole()
      and account.draws_on(stock[at])
      and account.products.size == products.size
      and is_on_route(account.fuel, network, at)
  }

  claim every at, kg in fuel { result.sum(account => charged_by(account.fuel, at)) == kg }
  claim every j, kg in products { result.sum(account => account.products[j]) == kg }
  claim result.sum(account => account.closing) + products.sum()
    == result.sum(account => account.opening) + produced.sum() - fuel.sum()

  deliver(charge_fuel(network, produced, fuel), stock.map(row => total_of(row)), products)
}
