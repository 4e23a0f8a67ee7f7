// Follows the readings toward shore, to estimate what flows out of each node.
import ./composition { Component }
import ./estimate { Estimate, float_error }
import ./mass { Kg, apportion_fractions }
import ./network { Network, Site }
import ./period { Fuel, Meter }
import ./problem { Problem }
import ./stream { Stream }
import ./supply { field_doubt, field_readings, field_stream, has_supplied }
import ./traces { Split, split_analyzed_fuel }

// Each list is by component. `readings` are the node's own measurements of its outflow. `outflow`
// also weighs those upstream, and `supplied` is what the fields there read, before any fuel.
// `doubt` is in proportion to the mixture that an error in `outflow` is likely to have, and adds up
// to the square of its uncertainty. Those three give a mixture to any fuel or meter with no
// analysis.
pub data Outlook {
  readings: List<List<Estimate>>,
  outflow: Stream,
  supplied: Stream,
  doubt: List<F64>,
  fuel: Split,
}

// For each component, whether a field at the node or upstream of it supplied any.
pub fn Outlook.is_supplied(self) -> List<Bool> { stream.carried(@supplied) }

pub spec fn fuel_reading(site: Site) -> Int {
  if site is :junction(junction) and junction.fuel is some(fuel) { fuel.kg } else { 0 }
}

pub spec fn describes(outlook: Outlook, site: Site, components: [Component]) -> Bool {
  outlook.readings.size == outlook.outflow.size == components.size
    and outlook.fuel.adds_up_to(fuel_reading(site), components)
    and if site is :field(field) {
      every c, component in components {
        outlook.readings[c].is_empty() != has_supplied(field, component)
      }
    }
}

// Whatever counts as supplied at a site comes from the field that's there, or from an inlet.
pub spec fn has_sources(
  outlook: Outlook,
  site: Site,
  inlets: [Outlook],
  components: [Component],
) -> Bool {
  outlook.supplied.size == components.size and every c, component in components {
    outlook.supplied[c] is none
      or site is :field(field) and has_supplied(field, component)
      or any inlet in inlets { inlet.supplied.get(c) is some(part) and part is not none }
  }
}

pub spec fn is_survey_of(outlooks: [Outlook], network: Network, components: [Component]) -> Bool {
  outlooks.size == network.nodes.size
    and every at, node in network.nodes { describes(outlooks[at], node.site, components) }
    and every at, node in network.nodes {
      has_sources(outlooks[at], node.site, outlooks[node.first_inlet..node.end_inlet], components)
    }
}

// Returns an outlook for each node.
pub fn survey(network: Network, components: [Component]) -> List<Outlook> {
  claim if succeeds { is_survey_of(result, network, components) }

  blank = Outlook { readings: [], outflow: [], supplied: [], doubt: [], fuel: Split.whole([]) }
  var outlooks = List.filled(network.nodes.size, blank)
  for at, node in reverse network.nodes {
    outlooks[at] = outlook_at(node.site, outlooks[node.first_inlet..node.end_inlet], components)
  }

  outlooks
}

fn outlook_at(site: Site, inlets: [Outlook], components: [Component]) -> Outlook {
  claim if succeeds { describes(result, site, components) }
  claim if succeeds { has_sources(result, site, inlets, components) }

  var outflow = stream.merge(inlets.map(inlet => inlet.outflow), components.size)
  var supplied = stream.merge(inlets.map(inlet => inlet.supplied), components.size)
  var doubt = stream.add_up(inlets.map(inlet => inlet.doubt), components.size)
  var fuel = Split.whole(List.filled(components.size, 0))
  var readings = List.filled(components.size, List<Estimate>())
  match site {
    :terminal(_) => {}
    :field(field) => {
      readings = field_readings(field, components)
      supplied = field_stream(field, components)
      doubt = field_doubt(field, components)
      outflow = supplied
    }
    :junction(junction) => {
      if junction.fuel is some(burned) {
        fuel = split_fuel(burned, outflow, supplied, components)
          else fail Problem { place: site.place(), fault: :no_gas_to_burn }
        subtract(edit outflow, fuel.kept)
      }

      if junction.meter is some(meter) {
        reading = without_faint(meter_reading(meter, outflow, doubt, components), outflow)
        correct(edit outflow, reading)
        reduce_doubt(edit doubt, meter)
        readings = stream.by_component([reading], components.size)
      }
    }
  }

  Outlook { readings, outflow, supplied, doubt, fuel }
}

// The mass fractions of `kg` with no analysis, where the readings upstream lead to `expected`. Any
// more than that has the mixture of `extra`. They're all 0 if both are empty.
fn topped_up(kg: Kg, expected: Stream, extra: [F64]) -> List<F64> {
  claim result.size == expected.size

  masses = stream.masses_of(expected)
  excess = max(F64(kg) - masses.sum(), 0.0)
  of_excess = stream.fractions_of(extra)
  stream.fractions_of(List.filled_by(masses.size, c => masses[c] + excess * of_excess[c]))
}

// Returns none if the fuel has no composition, and no field supplied any gas to take one from.
fn split_fuel(fuel: Fuel, inflow: Stream, supplied: Stream, components: [Component]) -> Split? {
  require inflow.size == components.size
  claim if result is some(split) { split.adds_up_to(fuel.kg, components) }

  if fuel.composition is some(composition) {
    return split_analyzed_fuel(fuel.kg, composition, components, stream.carried(supplied))
  }

  // Earlier fuel may have left nothing of the fields' readings but a rounding error.
  fractions = topped_up(fuel.kg, inflow, stream.masses_of(supplied))
  if fuel.kg > 0 and fractions.all(fraction => fraction == 0.0) { return none }
  Split.whole(apportion_fractions(fuel.kg, fractions))
}

// Fuel is taken as exact, so it leaves the variances alone. If the readings don't cover it, the
// estimate is that nothing flows on, since a negative one would cancel other fields' gas
// downstream.
fn subtract(edit outflow: [Estimate?], fuel: [Kg]) {
  for c, edit part in outflow {
    if edit part is some(estimate) { estimate.kg = max(estimate.kg - F64(fuel[c]), 0.0) }
  }
}

// A zero counts as no reading. It would have no uncertainty, so a dead meter or a short analysis
// would outweigh every field behind it.
fn meter_reading(meter: Meter, upstream: Stream, doubt: [F64], components: [Component]) -> Stream {
  if meter.kg == 0 { return stream.nothing(components.size) }
  if meter.composition is some(composition) {
    stream.analyzed(F64(meter.kg), meter.uncertainty_percent, composition, components)
  } else {
    fractions = meter_mixture(meter.kg, upstream, doubt)
    stream.assumed(F64(meter.kg), meter.uncertainty_percent, fractions)
  }
}

// Less than a tenth of what's expected of a component is ignored too, since it would count as very
// sure.
fn without_faint(take reading: Stream, expected: Stream) -> Stream {
  for c, kg in stream.masses_of(expected) {
    if reading[c] is some(part) and 10.0 * part.kg < kg * (1.0 - float_error) { reading[c] = none }
  }

  reading
}

// The mass fractions of a meter's `kg` with no analysis. Its difference from what's expected is
// most likely the error of the vaguest measurements behind it, so it has their mixture.
fn meter_mixture(kg: Kg, expected: Stream, doubt: [F64]) -> List<F64> {
  masses = stream.masses_of(expected)
  difference = F64(kg) - masses.sum()
  of_difference = stream.fractions_of(doubt)
  stream.fractions_of(List.filled_by(masses.size, c => {
    max(masses[c] + difference * of_difference[c], 0.0)
  }))
}

// What the stock reading says of each component. `ashore` is the terminal's outlook, and `opening`
// is by component. A zero has no estimate, since it's believed outright.
pub fn stock_reading(
  stock: Meter?,
  ashore: Outlook,
  opening: [Kg],
  components: [Component],
) -> Stream {
  meter = stock else return stream.nothing(components.size)
  if meter.kg == 0 { return stream.nothing(components.size) }
  if meter.composition is some(composition) {
    return stream.analyzed(F64(meter.kg), meter.uncertainty_percent, composition, components)
  }

  expected = stream.masses_of(ashore.outflow)
  extra = if opening.sum() > 0 {
    opening.map(kg => F64(kg))
  } else if expected.sum() > 0.0 {
    expected
  } else {
    stream.masses_of(ashore.supplied)
  }

  fractions = topped_up(meter.kg, ashore.outflow, extra)
  stream.assumed(F64(meter.kg), meter.uncertainty_percent, fractions)
}

// A meter has already corrected much of the error behind it, so less is left for the next to find.
fn reduce_doubt(edit doubt: [F64], meter: Meter) {
  if meter.kg == 0 { return }
  own = Estimate.measured(F64(meter.kg), F64(meter.uncertainty_percent)).variance
  kept = own / (own + doubt.sum())
  for edit part in doubt { part *= kept }
}

// Weighs a junction's meter against the readings upstream. It can't add a component that no field
// supplied.
fn correct(edit outflow: [Estimate?], metered: Stream) {
  for c, edit part in outflow {
    if edit part is some(estimate) and metered[c] is some(reading) {
      estimate = estimate.combine(reading)
    }
  }
}
