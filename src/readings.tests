// What a period's measurements say, worked out by name from README.md and NOTES.md. The audit and
// the least-squares model use it, so it calls none of the library's own arithmetic.
import ./allocation { Allocation }
import ./composition { Composition }
import ./lookups { entry, held, kg, route, supplies }
import ./period { Field, Junction, Period, Uncertainty, Well, WellTest }

pub data Measured { kg: F64, variance: F64 }

// By component. One that wasn't seen has no variance, as well as no mass.
pub type Mixture = List<Measured>

pub fn Measured.is_seen(self) -> Bool { @variance > 0.0 }

// Each component's part of the mass, in the period's order.
pub fn stated_fractions(period: Period, composition: Composition) -> List<F64> {
  scaled_to_one(period.components.map(component => match composition {
    :mass_percent(parts) => F64(parts.get(component.name) else 0)
    :mole_percent(parts) => F64(parts.get(component.name) else 0) * F64(component.molar_mass else 1)
  }))
}

// For each component, whether a field upstream of the place supplied it.
pub fn supplied_at(period: Period, name: Str) -> List<Bool> {
  behind = period.fields.filter(field => route(period, field).has(name))
  period.components.map(component => behind.any(field => supplies(field, component.name)))
}

// A product, or fuel that has an analysis.
pub data Analyzed { site: Text, product: Text?, kg: Int, fractions: List<F64> }

// The products first, and then the fuel.
pub fn analyzed_readings(period: Period) -> List<Analyzed> {
  products = period.terminal.products.map(product => Analyzed {
    site: period.terminal.name,
    product: product.name,
    kg: product.kg,
    fractions: stated_fractions(period, product.composition),
  })

  products + period.junctions.filter_map(junction => {
    fuel = try junction.fuel
    fractions = stated_fractions(period, try fuel.composition)
    Analyzed { site: junction.name, product: none, kg: fuel.kg, fractions }
  })
}

// A thousandth of the reading, rounded up.
pub fn Analyzed.trace_limit(self) -> Int { (@kg + 999) / 1000 }

// Whether the components that no field supplied could round to more than a trace, or are all of it.
pub fn Analyzed.may_exceed_trace(self, period: Period) -> Bool {
  var most = 0.0, rest = 0.0
  for c, is_supplied in supplied_at(period, @site) {
    if is_supplied { rest += @fractions[c] } else { most += (F64(@kg) * @fractions[c]).ceil() }
  }

  most > F64(@trace_limit()) or most > 0.0 and rest == 0.0
}

// What each product's analysis shows of a component, before it's rounded.
pub fn shown_in_products(period: Period, c: Int) -> List<F64> {
  period.terminal.products.map(product => {
    F64(product.kg) * stated_fractions(period, product.composition)[c]
  })
}

fn fractions_of(mixture: Mixture) -> List<F64> { scaled_to_one(mixture.map(part => part.kg)) }

fn scaled_to_one(masses: [F64]) -> List<F64> {
  masses.map(kg => if kg == 0.0 { 0.0 } else { kg / masses.sum() })
}

// A well's test, and the kilograms that it comes to. It's none if they're zero.
pub fn tested_flow(well: Well) -> (WellTest, F64)? {
  tested = try well.test
  flow = F64(tested.kg_per_hour) * F64(well.hours_open)
  if flow > 0.0 { (tested, flow) } else { none }
}

fn measured(total: F64, percent: Uncertainty, fractions: [F64]) -> Mixture {
  fractions.map(fraction => {
    Measured { kg: total * fraction, variance: (total * fraction * F64(percent) / 100.0).powi(2) }
  })
}

fn added(period: Period, mixtures: [Mixture]) -> Mixture {
  List.filled_by(period.components.size, c => Measured {
    kg: mixtures.sum(mixture => mixture[c].kg),
    variance: mixtures.sum(mixture => mixture[c].variance),
  })
}

// Each of a field's meters, or if it has none, each of its flowing wells' tests.
fn field_analyses(field: Field) -> List<(F64, Uncertainty, Composition)> {
  meters = field.meters.map(meter => (F64(meter.kg), meter.uncertainty_percent, meter.composition))
  tests = field.wells.filter_map(well => {
    (tested, flow) = try tested_flow(well)
    (flow, tested.uncertainty_percent, try tested.composition)
  })

  if meters.is_empty() { tests } else { meters }
}

pub fn field_measurements(period: Period, field: Field) -> List<Mixture> {
  field_analyses(field).map(((total, percent, composition)) => {
    measured(total, percent, stated_fractions(period, composition))
  })
}

fn field_reading(period: Period, field: Field) -> Mixture {
  added(period, field_measurements(period, field))
}

// The most of a component that may land, if the fields together read `read_kg` of it.
pub fn most_allowed(period: Period, opening_kg: Int, read_kg: Int) -> Int {
  opening_kg + 10 * read_kg + period.terminal.products.sum(product => product.kg) / 1000
}

// What the fields together read of a component, to the nearest kilogram.
pub fn read_in_all(period: Period, c: Int) -> Int {
  total = period.fields.sum(field => field_reading(period, field)[c].kg)
  (total * 1.000_000_000_001).round().to_int() else panic("the readings are limited")
}

// What each of a field's wells gave of one component.
pub fn well_readings(period: Period, field: Field, c: Int) -> List<Measured> {
  of_field = fractions_of(field_reading(period, field))
  analyzed = field.wells.map(well => well_reading(period, well, of_field, use_analysis: true)[c])
  if analyzed.any(reading => reading.is_seen()) { return analyzed }
  field.wells.map(well => well_reading(period, well, of_field, use_analysis: false)[c])
}

fn well_reading(period: Period, well: Well, of_field: [F64], use_analysis: Bool) -> Mixture {
  (tested, flow) = tested_flow(well) else return added(period, [])
  if use_analysis and tested.composition is some(own) {
    return measured(flow, tested.uncertainty_percent, stated_fractions(period, own))
  }

  measured(flow, tested.uncertainty_percent, of_field)
}

// What the readings upstream say flows into a place. Only the fuel comes from the allocation.
pub fn expected_inflow(period: Period, allocation: Allocation, name: Str) -> Mixture {
  fields = period.fields.filter(field => field.flows_to == name)
  feeders = period.junctions.filter(junction => junction.flows_to == name)
  added(
    period,
    fields.map(field => field_reading(period, field))
      + feeders.map(feeder => expected_outflow(period, allocation, feeder)),
  )
}

fn expected_outflow(period: Period, allocation: Allocation, junction: Junction) -> Mixture {
  upstream = after_fuel(period, allocation, junction)
  meter = meter_reading(period, junction, upstream)
  List.filled_by(upstream.size, c => {
    if not upstream[c].is_seen() or not meter[c].is_seen() { return upstream[c] }
    variance = 1.0 / (1.0 / upstream[c].variance + 1.0 / meter[c].variance)
    weighted = upstream[c].kg / upstream[c].variance + meter[c].kg / meter[c].variance
    Measured { kg: weighted * variance, variance }
  })
}

pub fn after_fuel(period: Period, allocation: Allocation, junction: Junction) -> Mixture {
  burned = entry(allocation.junctions, junction.name).fuel
  var mixture = expected_inflow(period, allocation, junction.name)
  for c, edit part in mixture {
    part.kg = max(part.kg - F64(kg(burned, period.components[c].name)), 0.0)
  }

  mixture
}

// What's believed of a junction's meter, given what the readings upstream put there.
pub fn meter_reading(period: Period, junction: Junction, upstream: Mixture) -> Mixture {
  var shown = meter_shows(period, junction, upstream)
  for c, edit part in shown {
    // Exactly a tenth is believed, whichever way the floats fall.
    if part.kg < upstream[c].kg * 0.099_999_999_999_9 { part = Measured { kg: 0.0, variance: 0.0 } }
  }

  shown
}

// `upstream` gives its mixture to a meter that has no analysis.
pub fn meter_shows(period: Period, junction: Junction, upstream: Mixture) -> Mixture {
  meter = junction.meter else return added(period, [])
  fractions = meter.composition.map(own => stated_fractions(period, own))
    else unstated_meter_fractions(period, junction.name, meter.kg, upstream)
  measured(F64(meter.kg), meter.uncertainty_percent, fractions)
}

// A meter's reading is the gas that's expected there, and a difference with the suspects' mixture.
fn unstated_meter_fractions(period: Period, name: Str, total: Int, expected: Mixture) -> List<F64> {
  suspects = suspects_behind(period, name)
  mixture = scaled_to_one(List.filled_by(expected.size, c => {
    suspects.sum(suspect => suspect.weight * suspect.fractions[c])
  }))

  difference = F64(total) - expected.sum(part => part.kg)
  scaled_to_one(
    List.filled_by(expected.size, c => max(expected[c].kg + difference * mixture[c], 0.0))
  )
}

// A field measurement, as a junction further down weighs it.
type Suspect { weight: F64, fractions: List<F64> }

fn suspects_behind(period: Period, name: Str) -> List<Suspect> {
  var suspects = List<Suspect>()
  for field in period.fields.filter(field => field.flows_to == name) {
    for (total, percent, composition) in field_analyses(field) {
      weight = (total * F64(percent) / 100.0).powi(2)
      suspects.push(Suspect { weight, fractions: stated_fractions(period, composition) })
    }
  }

  for feeder in period.junctions.filter(junction => junction.flows_to == name) {
    var behind = suspects_behind(period, feeder.name)
    if feeder.meter is some(meter) and meter.kg > 0 {
      m = (F64(meter.kg) * F64(meter.uncertainty_percent) / 100.0).powi(2)
      w = behind.sum(suspect => suspect.weight)
      for edit suspect in behind { suspect.weight *= m / (m + w) }
    }

    suspects.append(behind)
  }

  suspects
}

// Fuel is the gas that's expected there, topped up from the fields behind it.
pub fn unstated_fuel_fractions(
  period: Period,
  name: Str,
  total: Int,
  expected: Mixture,
) -> List<F64> {
  lacking = F64(total) - expected.sum(part => part.kg)
  if lacking <= 0.0 { return fractions_of(expected) }
  behind = period.fields.filter(field => route(period, field).has(name))
  top_up = fractions_of(added(period, behind.map(field => field_reading(period, field))))
  scaled_to_one(List.filled_by(expected.size, c => expected[c].kg + lacking * top_up[c]))
}

// Stock with no analysis is the gas that's expected ashore, topped up from the opening stock.
pub fn stock_reading(period: Period, allocation: Allocation) -> Mixture {
  stock = period.terminal.stock else return added(period, [])
  fractions = stock.composition.map(own => stated_fractions(period, own))
    else unstated_stock_fractions(period, allocation, stock.kg)
  measured(F64(stock.kg), stock.uncertainty_percent, fractions)
}

fn unstated_stock_fractions(period: Period, allocation: Allocation, total: Int) -> List<F64> {
  name = period.terminal.name
  expected = expected_inflow(period, allocation, name)
  terminal = entry(allocation.junctions, name)
  opening = period.components.map(component => F64(held(terminal.opening, component.name)))
  lacking = F64(total) - expected.sum(part => part.kg)
  if lacking > 0.0 and opening.sum() > 0.0 {
    return scaled_to_one(
      List.filled_by(expected.size, c => expected[c].kg + lacking * opening[c] / opening.sum())
    )
  }

  if expected.any(part => part.kg > 0.0) { return fractions_of(expected) }
  fractions_of(added(period, period.fields.map(field => field_reading(period, field))))
}

// How many more kilograms a field's meters would have to read, to be believed.
pub fn field_shortfall(field: Field) -> Int {
  if field.meters.is_empty() { return 0 }
  max(tenth_of(exact_tests(field)) - field.meters.sum(meter => meter.kg), 0)
}

// The same for a junction's meter.
pub fn junction_shortfall(period: Period, junction: Junction) -> Int {
  meter = junction.meter else return 0
  if meter.kg == 0 { return 0 }
  behind = period.fields.filter(field => route(period, field).has(junction.name)).sum(field => {
    if field.meters.is_empty() { return exact_tests(field) }
    field.meters.sum(own => i128(own.kg) * 1_000_000_000_000)
  })

  max(tenth_of(behind) - fuel_read_up_to(period, junction.name) - meter.kg, 0)
}

// In trillionths of a kilogram.
fn exact_tests(field: Field) -> i128 {
  field.wells.sum(well => i128((well.test?.kg_per_hour else 0).units) * well.hours_open.units)
}

// The fewest whole kilograms that aren't less than a tenth.
fn tenth_of(trillionths: i128) -> Int { Int(-(-trillionths).floor_div(10_000_000_000_000)) }

// All the fuel that's burned at a place or upstream of it.
pub fn fuel_read_up_to(period: Period, name: Str) -> Int {
  period.junctions.sum(junction => {
    (junction.fuel?.kg else 0) * Int(junction.name == name)
      + if junction.flows_to == name { fuel_read_up_to(period, junction.name) } else { 0 }
  })
}
