// Sets each measurement beside what was allocated to it, to show where the discrepancies went.
import json { Json }
import ./allocation { Balance, FieldShare, Masses, total_kg }
import ./composition { Component, Composition }
import ./estimate { Estimate, sum_of }
import ./mass { Kg }
import ./period { Period, Uncertainty }
import ./stream
import ./supply { field_stream, tested_kg }

pub table Kind   | title: Str {
  junction_meter | "junction meter"
  field_meters   | "field meters"
  well_test      | "well test"
  line_stock     | "line stock"
}

// The masses are of all the components together. `site` names a junction, a field or the terminal.
// A measurement is suspect if its total, or a component of its own analysis, was moved by more than
// `uncertainty_kg`, which suggests a fault somewhere.
pub data Adjustment is Json {
  kind: Kind,
  site: Text,
  well: Text?,
  measured_kg: Kg,
  uncertainty_kg: Kg,
  allocated_kg: Kg,
  suspect: Bool,
}

pub fn Adjustment.change_kg(self) -> Int { @allocated_kg - @measured_kg }

pub fn adjustments(
  period: Period,
  junctions: Map<Text, Balance>,
  fields: Map<Text, FieldShare>,
) -> List<Adjustment> {
  components = period.components
  var all = List<Adjustment>()
  for junction in period.junctions {
    meter = junction.meter else continue
    measured = measurement(F64(meter.kg), meter.uncertainty_percent, meter.composition, components)
    balance = junctions.get(junction.name) else panic("every junction has a balance")
    all.push(compare(:junction_meter, junction.name, none, measured, balance.outflow, components))
  }

  for field in period.fields {
    share = fields.get(field.name) else panic("every field has a share")
    meters: List<Estimate?> = field.meters.map(meter => {
      Estimate.measured(F64(meter.kg), F64(meter.uncertainty_percent))
    })

    if sum_of(meters) is some(total) {
      measured = Measurement { total, parts: stream.masses_of(field_stream(field, components)) }
      all.push(compare(:field_meters, field.name, none, measured, share.total.produced, components))
    }

    for well in field.wells {
      tested = well.flowing_test() else continue
      kg = tested_kg(well, tested)
      measured = measurement(kg, tested.uncertainty_percent, tested.composition, components)
      well_share = share.wells.get(well.name) else panic("every well has a share")
      all.push(
        compare(:well_test, field.name, well.name, measured, well_share.produced, components)
      )
    }
  }

  if period.terminal.stock is some(stock) {
    site = period.terminal.name
    measured = measurement(F64(stock.kg), stock.uncertainty_percent, stock.composition, components)
    closing = junctions.get(site)?.closing else panic("the terminal has a closing stock")
    all.push(compare(:line_stock, site, none, measured, closing, components))
  }

  all
}

// `parts` has the kilograms of each component, or is empty if there's no analysis.
type Measurement { total: Estimate, parts: List<F64> }

fn measurement(
  kg: F64,
  uncertainty: Uncertainty,
  composition: Composition?,
  components: [Component],
) -> Measurement {
  total = Estimate.measured(kg, F64(uncertainty))
  analysis = composition else return Measurement { total, parts: [] }
  Measurement { total, parts: analysis.mass_fractions(components).map(fraction => kg * fraction) }
}

fn compare(
  kind: Kind,
  site: Str,
  well: Str?,
  measured: Measurement,
  allocated: Masses,
  components: [Component],
) -> Adjustment {
  measured_kg = nearest_kg(measured.total.kg)
  uncertainty_kg = nearest_kg(measured.total.variance.sqrt())
  allocated_kg = total_kg(allocated)
  var moved = (allocated_kg - measured_kg).abs()
  for c, kg in measured.parts {
    moved = max(moved, ((allocated.get(components[c].name) else 0) - nearest_kg(kg)).abs())
  }

  suspect = moved > uncertainty_kg
  Adjustment { kind, site, well, measured_kg, uncertainty_kg, allocated_kg, suspect }
}

fn nearest_kg(kg: F64) -> Kg {
  kg.round().to_int() else panic("a period's readings are limited")
}
