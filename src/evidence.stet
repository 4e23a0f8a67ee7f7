// Sorts all that was measured by component, since each is settled by itself.
import ./allocation { held_by }
import ./balance { Line, is_balanced }
import ./composition { Component }
import ./estimate { Estimate }
import ./mass { Kg }
import ./network { Network, Site }
import ./period { Period }
import ./stock { Opening, closing_reading }
import ./supply { has_supplied, well_estimates }
import ./survey { Outlook, is_survey_of }
import ./traces { Split }

// What was measured of one component. The lists after `products` are by node, and `well_tests` and
// `opening` then by well. `is_supplied` says whether a field at the node or upstream supplied any.
pub data Evidence {
  component: Component,
  closing_reading: Estimate?,
  products: List<Kg>,
  is_supplied: List<Bool>,
  readings: List<List<Estimate>>,
  fuel: List<Kg>,
  well_tests: List<List<Estimate?>>,
  opening: List<List<Kg>>,
}

// If no field supplied the component, none can have joined the stock, whatever its reading shows.
pub fn Evidence.line(self) -> Line {
  Line {
    opening: @opening.sum(held => held.sum()),
    landed: @products.sum(),
    reading: if @is_supplied[0] { @closing_reading } else { none },
  }
}

pub spec fn Evidence.is_about(self, network: Network) -> Bool {
  @readings.size == @fuel.size == @well_tests.size == @opening.size == network.nodes.size
    and has_suppliers(@is_supplied, network, @component)
    and every at, held in @opening { held.size == @well_tests[at].size }
    and every at, node in network.nodes {
      if node.site is :field(field) {
        has_supplied(field, @component) != @readings[at].is_empty()
          and @fuel[at] == 0
          and (@readings[at].is_empty() or @well_tests[at].any(well => well is not none))
          and @well_tests[at].size == field.wells.size
          and every w, well in field.wells { well.hours_open > 0 or @well_tests[at][w] is none }
      }
    }
}

// A node only counts as supplied if the field that's there supplied the component, or an inlet is.
pub spec fn has_suppliers(is_supplied: [Bool], network: Network, component: Component) -> Bool {
  is_supplied.size == network.nodes.size and every at, node in network.nodes {
    not is_supplied[at]
      or node.site is :field(field) and has_supplied(field, component)
      or any inlet in node.first_inlet..node.end_inlet { is_supplied[inlet] }
  }
}

// The outflows, which are by node, cover the fuel and the products, and come from fields with a
// reading.
pub spec fn Evidence.is_met_by(self, network: Network, outflows: [Kg]) -> Bool {
  outflows.size == @fuel.size == @readings.size == network.nodes.size
    and @opening.sum(held => held.sum()) + outflows[0] >= @products.sum()
    and every at, node in network.nodes { is_balanced(node, outflows, outflows[at], @fuel[at]) }
    and every at, node in network.nodes {
      if node.site is :field(_) and @readings[at].is_empty() { outflows[at] == 0 }
    }
}

// Each well has its own part of the opening stock. A period with no stock has no closing reading.
pub spec fn Evidence.has_stock_of(
  self,
  period: Period,
  network: Network,
  opening: Opening,
) -> Bool {
  @opening.size == network.nodes.size
    and every at, node in network.nodes {
      is_opening_at(node.site, @component.name, opening, @opening[at])
    }
    and (period.terminal.stock is not none or @closing_reading is none)
}

pub spec fn is_opening_at(site: Site, component: Str, opening: Opening, wells: [Kg]) -> Bool {
  :field(field) = site else return wells.size == 0
  wells.size == field.wells.size and every w, well in field.wells {
    wells[w] == held_by(opening.holdings, field.name, well.name, component)
  }
}

pub spec fn is_gathered(
  all: [Evidence],
  period: Period,
  network: Network,
  opening: Opening,
  outlooks: [Outlook],
  products: [Split],
) -> Bool {
  all.size == period.components.size and every c, evidence in all {
    evidence.component == period.components[c]
      and evidence.is_about(network)
      and evidence.has_stock_of(period, network, opening)
      and evidence.is_taken_from(outlooks, products, c)
  }
}

pub spec fn Evidence.is_taken_from(self, outlooks: [Outlook], products: [Split], c: Int) -> Bool {
  @products.size == products.size
    and @fuel.size == @is_supplied.size == outlooks.size
    and every j, split in products { split.kept.get(c) == @products[j] }
    and every at, outlook in outlooks {
      outlook.fuel.kept.get(c) == @fuel[at]
        and outlook.outflow.supplied.get(c) is some(part)
        and @is_supplied[at] == (part is not none)
    }
}

// Returns the evidence for each component.
pub fn gather_evidence(
  period: Period,
  network: Network,
  opening: Opening,
  outlooks: [Outlook],
  products: [Split],
) -> List<Evidence> {
  proved require is_survey_of(outlooks, network, period.components)
  proved require every split in products { split.kept.size == period.components.size }
  proved require every node in network.nodes {
    if node.site is :field(field) { field.has_source() }
  }

  claim is_gathered(result, period, network, opening, outlooks, products)

  components = period.components
  held = components.map(component => opening.total_kg(component.name))
  closing = closing_reading(period.terminal.stock, outlooks[0].outflow, held, components)
  tests = network.nodes.map(node => {
    :field(field) = node.site else return List.filled(components.size, List<Estimate?>())
    well_estimates(field, components)
  })

  List.filled_by(components.size, c => Evidence {
    component: components[c],
    closing_reading: closing[c],
    products: products.map(split => split.kept[c]),
    is_supplied: outlooks.map(outlook => outlook.outflow.supplied[c] is not none),
    readings: outlooks.map(outlook => outlook.readings[c]),
    fuel: outlooks.map(outlook => outlook.fuel.kept[c]),
    well_tests: tests.map(by_component => by_component[c]),
    opening: network.nodes.map(node => opening_at(node.site, components[c].name, opening)),
  })
}

fn opening_at(site: Site, component: Str, opening: Opening) -> List<Kg> {
  claim is_opening_at(site, component, opening, result)

  :field(field) = site else return []
  field.wells.map(well => opening.kg(field.name, well.name, component))
}
