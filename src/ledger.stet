// Allocates each component from shore back to the wells. The spec's rules are claimed here by
// node, and in rules.stet by name.
import ./account { Account, Drawdown, deliver, draw_down, total_of }
import ./allocation { held_by, lands_if_short }
import ./balance { Line, Unsupplied, find_arrived, is_balanced, work_backward }
import ./composition { Component }
import ./estimate { Estimate }
import ./fuel { charge_fuel, charged_by, covers, fuel_is_covered, is_on_route, spares_exempt }
import ./mass { Kg }
import ./network { Network, Site }
import ./period { Period, check_total }
import ./problem { Problem }
import ./stock { Opening }
import ./stream
import ./supply { has_supplied, well_estimates }
import ./survey { Outlook, describes, fuel_reading, stock_reading, survey }

// One component's allocation. The lists after `products` are by node. Only a field's account isn't
// zero. `is_supplied` says whether a field at the node or upstream of it supplied the component.
pub data Ledger {
  opening: Kg,
  closing: Kg,
  products: List<Kg>,
  is_supplied: List<Bool>,
  outflows: List<Kg>,
  fuel: List<Kg>,
  accounts: List<Account>,
  wells: List<List<Account>>,
}

// Rule 1. The terminal's outflow is what joins the stock, and a field's is what it produced.
pub spec fn Ledger.balances(self, network: Network) -> Bool {
  @outflows.size == @fuel.size == @accounts.size == @wells.size == network.nodes.size
    and @opening + @outflows[0] == @products.sum() + @closing
    and every at, node in network.nodes {
      is_balanced(node, @outflows, @outflows[at], @fuel[at])
        and @accounts[at].produced == if node.site is :field(_) { @outflows[at] } else { 0 }
    }
}

// Rules 2 and 3. An account is whole, so one that produced nothing has only its opening stock.
pub spec fn Ledger.credits_only_suppliers(self, network: Network, component: Component) -> Bool {
  @accounts.size == @wells.size == network.nodes.size and every at, node in network.nodes {
    if node.site is :field(field) {
      (has_supplied(field, component) or @accounts[at].produced == 0)
        and @wells[at].size == field.wells.size
        and every w, well in field.wells { well.hours_open > 0 or @wells[at][w].produced == 0 }
    }
  }
}

// A node only counts as supplied if the field that's there supplied the component, or an inlet is.
pub spec fn has_suppliers(is_supplied: [Bool], network: Network, component: Component) -> Bool {
  is_supplied.size == network.nodes.size and every at, node in network.nodes {
    not is_supplied[at]
      or node.site is :field(field) and has_supplied(field, component)
      or any inlet in node.first_inlet..node.end_inlet { is_supplied[inlet] }
  }
}

// Rule 4.
pub spec fn Ledger.charges_fuel_fairly(self, network: Network) -> Bool {
  every at, account in @accounts { is_on_route(account.fuel, network, at) }
    and every at, kg in @fuel { @accounts.sum(account => charged_by(account.fuel, at)) == kg }
}

// Rule 10.
pub spec fn honors_exemptions(accounts: [Account], network: Network) -> Bool {
  opaque

  spares_exempt(
    network,
    accounts.map(account => account.produced),
    accounts.map(account => account.fuel),
  )
}

// Each well starts with its own part of the opening stock, and only a field has any.
pub spec fn Ledger.opens_with(self, network: Network, component: Str, opening: Opening) -> Bool {
  @wells.size == network.nodes.size and every at, node in network.nodes {
    is_opening_at(node.site, component, opening, @wells[at].map(well => well.opening))
  }
}

pub spec fn is_opening_at(site: Site, component: Str, opening: Opening, wells: [Kg]) -> Bool {
  :field(field) = site else return wells.size == 0
  wells.size == field.wells.size and every w, well in field.wells {
    wells[w] == held_by(opening.holdings, field.name, well.name, component)
  }
}

// Each product and each stock is divided exactly among the fields, and each field's account among
// its wells.
pub spec fn Ledger.is_traced(self) -> Bool {
  @accounts.size == @wells.size
    and every at, account in @accounts {
      account.is_whole()
        and account.products.size == @products.size
        and account.is_made_of(@wells[at])
    }
    and every j, kg in @products { @accounts.sum(account => account.products[j]) == kg }
    and @accounts.sum(account => account.opening) == @opening
    and @accounts.sum(account => account.closing) == @closing
}

pub spec fn Ledger.keeps_rules(self, network: Network, component: Component) -> Bool {
  @balances(network)
    and @credits_only_suppliers(network, component)
    and @charges_fuel_fairly(network)
    and honors_exemptions(@accounts, network)
    and @is_traced()
}

// Returns a ledger for each component.
pub fn settle(network: Network, period: Period, opening: Opening) -> List<Ledger> {
  proved require every node in network.nodes {
    if node.site is :field(field) { field.has_source() }
  }

  claim if succeeds {
    result.size == period.components.size and every c, ledger in result {
      ledger.products.size == period.terminal.products.size
        and ledger.keeps_rules(network, period.components[c])
        and ledger.opens_with(network, period.components[c].name, opening)
    }
  }

  claim if succeeds {
    every c, ledger in result {
      has_suppliers(ledger.is_supplied, network, period.components[c])
    }
  }

  claim if succeeds {
    every c, ledger in result {
      ledger.is_supplied[0] or lands_if_short(period, opening.holdings, c, ledger.products.sum())
    }
  }

  // A line that opens empty and has no reading stays empty.
  claim if succeeds and opening.holdings.is_empty() and period.terminal.stock is none {
    every ledger in result { ledger.opening == 0 and ledger.closing == 0 }
  }

  // The components add up to what the shore meters and the fuel meters read.
  claim if succeeds {
    every j, product in period.terminal.products {
      result.sum(ledger => ledger.products[j]) == product.kg
    }
      and every at, node in network.nodes {
        result.sum(ledger => ledger.fuel[at]) == fuel_reading(node.site)
      }
  }

  components = period.components
  outlooks = survey(network, components)
  landed = opening.split_products(period, stream.carried(outlooks[0].supplied))
  held = components.map(component => opening.total_kg(component.name))
  stock = stock_reading(period.terminal.stock, outlooks[0], held, components)

  tests = network.nodes.map(node => {
    :field(field) = node.site else return List.filled(components.size, List<Estimate?>())
    well_estimates(field, components)
  })

  var ledgers = List<Ledger>()
  for c, component in components {
    invariant ledgers.size == c
    invariant if opening.holdings.is_empty() and period.terminal.stock is none {
      every ledger in ledgers { ledger.opening == 0 and ledger.closing == 0 }
    }

    invariant every j, parts in landed {
      ledgers.sum(ledger => ledger.products[j]) == parts[..c].sum()
    }

    invariant every at, outlook in outlooks {
      ledgers.sum(ledger => ledger.fuel[at]) == outlook.fuel[..c].sum()
    }

    evidence = Evidence {
      products: landed.map(parts => parts[c]),
      is_supplied: outlooks.map(outlook => outlook.supplied[c] is not none),
      readings: outlooks.map(outlook => outlook.readings[c]),
      fuel: outlooks.map(outlook => outlook.fuel[c]),
      wells: tests.map(by_component => by_component[c]),
      opening: network.nodes.map(node => opening_at(node.site, component.name, opening)),
      stock: stock[c],
    }

    prove has_suppliers(evidence.is_supplied, network, component)
    prove if opening.holdings.is_empty() {
      every wells in evidence.opening { wells.sum() == 0 }
    }

    ledgers.push(settle_component(network, component, evidence))
  }

  // The next period has to be able to open with it.
  check_total(closing_place, ledgers.sum(ledger => i128(ledger.closing)))
  ledgers
}

const closing_place = "closing stock"

fn opening_at(site: Site, component: Str, opening: Opening) -> List<Kg> {
  claim is_opening_at(site, component, opening, result)

  :field(field) = site else return []
  field.wells.map(well => opening.kg(field.name, well.name, component))
}

// What was measured of one component. It's laid out as a Ledger is, with `opening` like `wells`.
// `stock` is the closing reading.
type Evidence {
  products: List<Kg>,
  is_supplied: List<Bool>,
  readings: List<List<Estimate>>,
  fuel: List<Kg>,
  wells: List<List<Estimate?>>,
  opening: List<List<Kg>>,
  stock: Estimate?,
}

spec fn Evidence.is_about(self, network: Network, component: Component) -> Bool {
  @readings.size == @fuel.size == @wells.size == @opening.size == network.nodes.size
    and every at, held in @opening { held.size == @wells[at].size }
    and every at, node in network.nodes {
      if node.site is :field(field) {
        (has_supplied(field, component) or @readings[at].is_empty())
          and @fuel[at] == 0
          and (@readings[at].is_empty() or @wells[at].any(well => well is not none))
          and @wells[at].size == field.wells.size
          and every w, well in field.wells { well.hours_open > 0 or @wells[at][w] is none }
      }
    }
}

fn settle_component(network: Network, component: Component, evidence: Evidence) -> Ledger {
  proved require evidence.is_about(network, component)
  claim if succeeds { result.keeps_rules(network, component) }
  claim if succeeds {
    result.products == evidence.products
      and result.fuel == evidence.fuel
      and result.is_supplied == evidence.is_supplied
      and every at, held in evidence.opening { result.wells[at].map(well => well.opening) == held }
      and result.opening == evidence.opening.sum(held => held.sum())
      and (evidence.stock is not none or result.closing <= result.opening)
  }

  line = Line {
    opening: evidence.opening.sum(held => held.sum()),
    landed: evidence.products.sum(),
    reading: evidence.stock,
  }

  if not evidence.is_supplied[0] and 0 < line.opening < line.landed {
    fail Problem {
      place: network.nodes[0].site.place(),
      fault: :short_stock(component.name, line.landed, line.opening),
    }
  }

  arrived = find_arrived(network, evidence.readings, evidence.fuel, line)
    else fail Problem { place: closing_place, fault: :too_much }
  outflows = work_backward(
    network, evidence.readings, evidence.fuel, arrived,
  ) catch Unsupplied { at, kg } {
    fail Problem { place: network.nodes[at].site.place(), fault: :unsupplied(component.name, kg) }
  }

  produced: List<Kg> = List.filled_by(outflows.size, at => {
    if network.nodes[at].site is :field(_) { outflows[at] } else { 0 }
  })

  proof fuel_is_covered(network, outflows, produced, evidence.fuel)
  stock = draw_down(evidence.opening, line.landed, network.tie_ranks())
  accounts = follow_to_shore(network, produced, evidence.fuel, stock, evidence.products)
  prove every at, account in accounts { account.opening == evidence.opening[at].sum() }
  wells =
    List.filled_by(accounts.size, at => accounts[at].trace_to_wells(evidence.wells[at], stock[at]))
  Ledger {
    opening: line.opening,
    closing: line.opening + arrived - line.landed,
    products: evidence.products,
    is_supplied: evidence.is_supplied,
    outflows,
    fuel: evidence.fuel,
    accounts,
    wells,
  }
}

// Takes the fuel out of what each node produced, and makes up the products from its wells' opening
// stock and from what's left.
fn follow_to_shore(
  network: Network,
  produced: [Kg],
  fuel: [Kg],
  stock: [List<Drawdown>],
  products: [Kg],
) -> List<Account> {
  proved require covers(network, produced, fuel) and stock.size == produced.size
  proved require 0
    <= products.sum() - stock.sum(row => row.sum(well => well.landed))
    <= produced.sum() - fuel.sum()
  claim result.size == produced.size
  claim every at, account in result {
    account.produced == produced[at]
      and account.is_whole()
      and account.draws_on(stock[at])
      and account.products.size == products.size
      and is_on_route(account.fuel, network, at)
  }

  claim every at, kg in fuel { result.sum(account => charged_by(account.fuel, at)) == kg }
  claim honors_exemptions(result, network)
  claim every j, kg in products { result.sum(account => account.products[j]) == kg }
  claim result.sum(account => account.closing) + products.sum()
    == result.sum(account => account.opening) + produced.sum() - fuel.sum()

  deliver(
    charge_fuel(network, produced, fuel),
    stock.map(row => total_of(row)),
    products,
    network.tie_ranks(),
  )
}
