// Refuses a period in which a meter reads too little to be believed. Its uncertainty is a
// percentage of its reading, so it would count as very sure, and give its gas to the other fields.
import ./allocation { has_no_failed_meter }
import ./network { Network, upstream_by_name }
import ./period { Field, Period }
import ./problem { Problem, place }

// A rate and the hours are each in millionths, so these make a well test exact.
type Trillionths = i128

const per_kg: Trillionths = 1_000_000_000_000

pub fn check_meters(period: Period, network: Network) {
  proved require network.follows(period)
  claim succeeds == has_no_failed_meter(period)

  for field in period.fields {
    if not field.meters.is_empty() and is_too_low(metered(field), tested(field)) {
      fail Problem {
        place: place("field", field.name),
        fault: :failed_field_meter(whole_kg(metered(field)), whole_kg(tested(field))),
      }
    }
  }

  supplied = network.totals_upstream(network.field_nodes, period.fields.map(reading))
  burned = network.totals_upstream(
    network.junction_nodes,
    period.junctions.map(junction => i128(junction.fuel?.kg else 0)),
  )

  for j, junction in period.junctions {
    meter = junction.meter else continue
    at = network.junction_nodes[j]
    proof upstream_by_name(network, period, at)
    prove burned[at] == allocation.burned_up_to(period, junction.name)
    prove supplied[at] == allocation.read_behind(period, junction.name)
    accounted = (meter.kg + burned[at]) * per_kg
    if meter.kg > 0 and is_too_low(accounted, supplied[at]) {
      fail Problem {
        place: place("junction", junction.name),
        fault: :failed_junction_meter(whole_kg(accounted), whole_kg(supplied[at])),
      }
    }
  }
}

fn is_too_low(mass: Trillionths, expected: Trillionths) -> Bool { 10 * mass < expected }

fn reading(field: Field) -> Trillionths {
  claim result == allocation.field_reading(field)

  if field.meters.is_empty() { tested(field) } else { metered(field) }
}

fn metered(field: Field) -> Trillionths {
  claim result == allocation.metered(field)

  field.meters.sum(meter => i128(meter.kg)) * per_kg
}

fn tested(field: Field) -> Trillionths {
  claim result == allocation.tested(field)

  field.wells.sum(well => {
    last = well.test else return 0
    i128(last.kg_per_hour.units) * well.hours_open.units
  })
}

// It rounds up, or a message could say that 100 kg is less than a tenth of 1,000 kg.
fn whole_kg(mass: Trillionths) -> Int { Int((mass + per_kg - 1) / per_kg) }
