// A slow model of rule 5. It knows nothing of working backward: it writes down every meter's
// equation at once, and solves for the productions that fit them best and add up to what landed.
import random { Rng }
import ./audit { route }
import ./composition { Component, Millionths }
import ./period { Field, FieldMeter, Fuel, Junction, Meter, Period, Product, Terminal }
import ./period { Uncertainty, Well, WellTest }
import ./samples { pure }

// A meter says that the fields which it counts produced `kg` between them.
type Equation { counts: List<Bool>, kg: F64, uncertainty_kg: F64 }

// Each field's production, for a period from `noisy_period`.
pub fn best_fit(period: Period) -> List<F64> {
  n = period.fields.size

  // The normal equations, with a last row and column for the total, and then the right-hand side.
  var matrix = List.filled(n + 1, List.filled(n + 2, 0.0))
  for equation in equations(period) {
    weight = 1.0 / equation.uncertainty_kg.powi(2)
    for i in 0..n {
      if not equation.counts[i] { continue }
      for j in 0..n {
        if equation.counts[j] { matrix[i][j] += weight }
      }

      matrix[i][n + 1] += weight * equation.kg
    }
  }

  for i in 0..n {
    matrix[i][n] = 1.0
    matrix[n][i] = 1.0
  }

  matrix[n][n + 1] = F64(period.terminal.products[0].kg + fuel_up_to(period, "Shore"))
  for pivot in 0..=n {
    row = copy matrix[pivot]
    for i in 0..=n {
      factor = matrix[i][pivot] / row[pivot]
      if i != pivot {
        for j in 0..n + 2 { matrix[i][j] -= factor * row[j] }
      }
    }
  }

  List.filled_by(n, i => matrix[i][n + 1] / matrix[i][i])
}

fn equations(period: Period) -> List<Equation> {
  var all = period.fields.map(field => Equation {
    counts: period.fields.map(other => other.name == field.name),
    kg: F64(field.meters[0].kg),
    uncertainty_kg: F64(field.meters[0].kg) * F64(field.meters[0].uncertainty_percent) / 100.0,
  })

  for junction in period.junctions {
    meter = junction.meter else continue
    all.push(Equation {
      counts: period.fields.map(field => route(period, field).has(junction.name)),
      kg: F64(meter.kg + fuel_up_to(period, junction.name)),
      uncertainty_kg: F64(meter.kg) * F64(meter.uncertainty_percent) / 100.0,
    })
  }

  all
}

// All the fuel that's burned at a place or upstream of it.
fn fuel_up_to(period: Period, name: Str) -> Int {
  period.junctions.sum(junction => {
    (junction.fuel?.kg else 0) * Int(junction.name == name)
      + if junction.flows_to == name { fuel_up_to(period, junction.name) } else { 0 }
  })
}

// One component, with a field at every junction, and readings within 1% of a million kg a field.
pub fn noisy_period(seed: u64) -> Period {
  var rng = random.new(seed)
  var places: List<Text> = ["Shore"]
  var period = Period {
    components: [Component { name: "gas" }],
    terminal: Terminal { name: "Shore", products: [] },
    fields: [],
  }

  for j in 0..rng.below(7) {
    fuel = Fuel { kg: rng.below(50_000) }
    period.junctions.push(Junction { name: "J{j}", flows_to: places[rng.below(places.size)], fuel })
    places.push("J{j}")
  }

  for f in 0..places.size + rng.below(5) {
    (kg, uncertainty_percent) = read_meter(edit rng, 1_000_000)
    period.fields.push(Field {
      name: "F{f}",
      flows_to: places[f % places.size],
      meters: [FieldMeter { kg, uncertainty_percent, composition: pure("gas") }],
      owners: Map.of_pairs([("Ann", 100)]),
      wells: [
        Well { name: "W", hours_open: 1, test: WellTest { kg_per_hour: 1, uncertainty_percent } },
      ],
    })
  }

  for j in 0..period.junctions.size {
    (kg, uncertainty_percent) = read_meter(edit rng, true_outflow(period, "J{j}"))
    if rng.below(3) > 0 {
      period.junctions[j].meter = Meter { kg, uncertainty_percent }
    }
  }

  landed = true_outflow(period, "Shore")
  period.terminal.products.push(Product { name: "sales", kg: landed, composition: pure("gas") })
  period
}

fn true_outflow(period: Period, name: Str) -> Int {
  1_000_000 * period.fields.count(field => route(period, field).has(name))
    - fuel_up_to(period, name)
}

fn read_meter(edit rng: Rng, true_kg: Int) -> (Int, Uncertainty) {
  (
    true_kg - true_kg / 100 + rng.below(true_kg / 50),
    Millionths.units(100_000 + rng.below(10_000_000)),
  )
}
