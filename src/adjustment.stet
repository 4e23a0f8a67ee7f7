// Sets each measurement beside what was allocated to it, to show where the discrepancies went.
import json { Json }
import ./allocation { Balance, FieldShare, Masses, total_kg }
import ./estimate { Estimate, sum_of }
import ./mass { Kg }
import ./period { Period }
import ./supply { tested_kg }

pub table Kind   | title: Str {
  junction_meter | "junction meter"
  field_meters   | "field meters"
  well_test      | "well test"
}

// The masses are of all the components together. `site` names a junction or a field.
pub data Adjustment is Json {
  kind: Kind,
  site: Text,
  well: Text?,
  measured_kg: Kg,
  uncertainty_kg: Kg,
  allocated_kg: Kg,
}

pub fn Adjustment.change_kg(self) -> Int { @allocated_kg - @measured_kg }

// Whether the measurement was moved by more than its uncertainty, which suggests a fault somewhere.
pub fn Adjustment.is_suspect(self) -> Bool { @change_kg().abs() > @uncertainty_kg }

pub fn adjustments(
  period: Period,
  junctions: Map<Text, Balance>,
  fields: Map<Text, FieldShare>,
) -> List<Adjustment> {
  var all = List<Adjustment>()
  for junction in period.junctions {
    meter = junction.meter else continue
    measured = Estimate.measured(F64(meter.kg), F64(meter.uncertainty_percent))
    balance = junctions.get(junction.name) else panic("every junction has a balance")
    all.push(compare(:junction_meter, junction.name, none, measured, balance.outflow))
  }

  for field in period.fields {
    share = fields.get(field.name) else panic("every field has a share")
    meters: List<Estimate?> = field.meters.map(meter => {
      Estimate.measured(F64(meter.kg), F64(meter.uncertainty_percent))
    })

    if sum_of(meters) is some(measured) {
      all.push(compare(:field_meters, field.name, none, measured, share.total.produced))
    }

    for well in field.wells {
      tested = well.flowing_test() else continue
      measured = Estimate.measured(tested_kg(well, tested), F64(tested.uncertainty_percent))
      well_share = share.wells.get(well.name) else panic("every well has a share")
      all.push(compare(:well_test, field.name, well.name, measured, well_share.produced))
    }
  }

  all
}

fn compare(kind: Kind, site: Str, well: Str?, measured: Estimate, allocated: Masses) -> Adjustment {
  Adjustment {
    kind,
    site,
    well,
    measured_kg: nearest_kg(measured.kg),
    uncertainty_kg: nearest_kg(measured.variance.sqrt()),
    allocated_kg: total_kg(allocated),
  }
}

fn nearest_kg(kg: F64) -> Kg {
  kg.round().to_int() else panic("a period's readings are limited")
}
