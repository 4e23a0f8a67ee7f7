// Follows the readings toward shore, to estimate what flows out of each node.
import ./composition { Component }
import ./compressor { is_split_of, take_fuel }
import ./estimate { Estimate }
import ./flow { Flow }
import ./junction_meter { weigh_meter }
import ./network { Network, Site }
import ./period { Field, Junction }
import ./problem { Problem, place }
import ./stream
import ./supply { field_readings, has_supplied }
import ./traces { Split }

// `outflow` is what leaves a node, by its own readings and those upstream. `readings` has just its
// own, by component.
pub data Outlook { outflow: Flow, readings: List<List<Estimate>>, fuel: Split }

pub spec fn fuel_reading(site: Site) -> Int {
  if site is :junction(junction) and junction.fuel is some(fuel) { fuel.kg } else { 0 }
}

pub spec fn describes(outlook: Outlook, site: Site, components: [Component]) -> Bool {
  outlook.readings.size == outlook.outflow.expected.size == components.size
    and outlook.fuel.adds_up_to(fuel_reading(site), components)
    and if site is :junction(junction) and junction.fuel is some(fuel) {
      is_split_of(outlook.fuel, fuel, outlook.outflow.supplied, components)
    }
    and if site is :field(field) {
      every c, component in components {
        outlook.readings[c].is_empty() != has_supplied(field, component)
      }
    }
}

// Whatever counts as supplied at a site comes from the field that's there, or from an inlet.
pub spec fn has_sources(
  outflow: Flow,
  site: Site,
  inlets: [Outlook],
  components: [Component],
) -> Bool {
  outflow.supplied.size == components.size and every c, component in components {
    outflow.supplied[c] is none
      or site is :field(field) and has_supplied(field, component)
      or any inlet in inlets {
        inlet.outflow.supplied.get(c) is some(part) and part is not none
      }
  }
}

pub spec fn is_survey_of(outlooks: [Outlook], network: Network, components: [Component]) -> Bool {
  outlooks.size == network.nodes.size
    and every at, node in network.nodes { describes(outlooks[at], node.site, components) }
    and every at, node in network.nodes {
      has_sources(
        outlooks[at].outflow,
        node.site,
        outlooks[node.first_inlet..node.end_inlet],
        components,
      )
    }
}

// Returns an outlook for each node.
pub fn survey(network: Network, components: [Component]) -> List<Outlook> {
  claim if succeeds { is_survey_of(result, network, components) }

  no_flow = Flow { expected: [], supplied: [], doubt: [] }
  blank = Outlook { outflow: no_flow, readings: [], fuel: Split.whole([]) }
  var outlooks = List.filled(network.nodes.size, blank)
  for at, node in reverse network.nodes {
    outlooks[at] = outlook_at(node.site, outlooks[node.first_inlet..node.end_inlet], components)
  }

  outlooks
}

fn outlook_at(site: Site, inlets: [Outlook], components: [Component]) -> Outlook {
  claim if succeeds { describes(result, site, components) }
  claim if succeeds { has_sources(result.outflow, site, inlets, components) }

  match site {
    :field(field) => at_field(field, components)
    :junction(junction) => at_junction(junction, joined(inlets, components.size), components)
    :terminal(_) => at_terminal(joined(inlets, components.size), components)
  }
}

fn joined(inlets: [Outlook], component_count: Size) -> Flow {
  Flow {
    expected: stream.merge(inlets.map(inlet => inlet.outflow.expected), component_count),
    supplied: stream.merge(inlets.map(inlet => inlet.outflow.supplied), component_count),
    doubt: stream.add_up(inlets.map(inlet => inlet.outflow.doubt), component_count),
  }
}

fn at_field(field: Field, components: [Component]) -> Outlook {
  Outlook {
    outflow: Flow.of_field(field, components),
    readings: field_readings(field, components),
    fuel: no_fuel(components),
  }
}

// The meter is at the outlet, after the fuel has been taken.
fn at_junction(junction: Junction, take flow: Flow, components: [Component]) -> Outlook {
  proved require flow.expected.size == flow.supplied.size == components.size
  claim if succeeds { describes(result, :junction(junction), components) }
  claim if succeeds { identical(result.outflow.supplied, old flow.supplied) }

  fuel = if junction.fuel is some(burned) {
    take_fuel(edit flow, burned, components)
      else fail Problem { place: place("junction", junction.name), fault: :no_gas_to_burn }
  } else {
    no_fuel(components)
  }

  readings = if junction.meter is some(meter) {
    weigh_meter(edit flow, meter, components)
  } else {
    no_readings(components)
  }

  Outlook { outflow: flow, readings, fuel }
}

fn at_terminal(take flow: Flow, components: [Component]) -> Outlook {
  Outlook { outflow: flow, readings: no_readings(components), fuel: no_fuel(components) }
}

fn no_fuel(components: [Component]) -> Split { Split.whole(List.filled(components.size, 0)) }

fn no_readings(components: [Component]) -> List<List<Estimate>> { List.filled(components.size, []) }
