// Makes periods whose readings are near the truth, as a working pipeline's are.
import random { Rng }
import ./composition { Component, Composition, Millionths, Percent }
import ./lookups { route }
import ./period { Field, FieldMeter, Fuel, Junction, Meter, Period, Product, Terminal, Uncertainty }
import ./period { Well, WellTest }
import ./random_periods { components }
import ./readings { fuel_read_up_to }
import ./samples { pure, simple_field }

// One component, with a field at every junction, and readings within 1% of a million kg a field.
pub fn noisy_period(seed: u64) -> Period {
  var rng = random.new(seed)
  var places: List<Text> = ["Shore"]
  var period = Period {
    components: [Component { name: "gas" }],
    terminal: Terminal { name: "Shore", products: [] },
    fields: [],
  }

  for j in 0..rng.below(7) {
    fuel = Fuel { kg: rng.below(50_000) }
    period.junctions.push(Junction { name: "J{j}", flows_to: places[rng.below(places.size)], fuel })
    places.push("J{j}")
  }

  for f in 0..places.size + rng.below(5) {
    (kg, uncertainty_percent) = read_meter(edit rng, 1_000_000)
    period.fields.push(Field {
      name: "F{f}",
      flows_to: places[f % places.size],
      meters: [FieldMeter { kg, uncertainty_percent, composition: pure("gas") }],
      owners: Map.of_pairs([("Ann", 100)]),
      wells: [
        Well { name: "W", hours_open: 1, test: WellTest { kg_per_hour: 1, uncertainty_percent } },
      ],
    })
  }

  for j in 0..period.junctions.size {
    (kg, uncertainty_percent) = read_meter(edit rng, true_outflow(period, "J{j}"))
    if rng.below(3) > 0 {
      period.junctions[j].meter = Meter { kg, uncertainty_percent }
    }
  }

  landed = true_outflow(period, "Shore")
  period.terminal.products.push(Product { name: "sales", kg: landed, composition: pure("gas") })
  period
}

fn true_outflow(period: Period, name: Str) -> Int {
  1_000_000 * period.fields.count(field => route(period, field).has(name))
    - fuel_read_up_to(period, name)
}

fn read_meter(edit rng: Rng, true_kg: Int) -> (Int, Uncertainty) {
  (
    true_kg - true_kg / 100 + rng.below(true_kg / 50),
    Millionths.units(100_000 + rng.below(10_000_000)),
  )
}

// The kilograms of each of `components` that really flowed.
type Flow = List<Int>

// Different mixtures, fields with two meters, one or none, and several wells, some of them closed.
// Every reading and analysis is out by up to 2%.
pub fn mixed_period(seed: u64) -> Period {
  var rng = random.new(seed)
  var period = Period { components, terminal: Terminal { name: "Shore", products: [] }, fields: [] }
  places = List.filled_by(1 + rng.below(5), j => if j == 0 { Text("Shore") } else { "J{j}" })
  var arriving = List.filled(places.size, List<Flow>())
  for f in 0..places.size + rng.below(4) {
    (field, produced) = mixed_field(edit rng, "F{f}", places[f % places.size])
    period.fields.push(field)
    arriving[f % places.size].push(produced)
  }

  for j in reverse 1..places.size {
    to = rng.below(j)
    inflow = joined(arriving[j])
    burned: Flow = inflow.map(kg => kg / 50)
    outflow: Flow = inflow.map(kg => kg - kg / 50)
    arriving[to].push(outflow)
    var junction = Junction { name: places[j], flows_to: places[to] }
    junction.fuel = Fuel { kg: burned.sum(), composition: optional_analysis(edit rng, burned) }
    if rng.below(3) > 0 {
      junction.meter = Meter {
        kg: misread(edit rng, outflow.sum()),
        uncertainty_percent: uncertainty(edit rng),
        composition: optional_analysis(edit rng, outflow),
      }
    }

    period.junctions.push(junction)
  }

  for j, part in light_and_heavy(joined(arriving[0])) {
    composition = analysis(edit rng, part)
    period.terminal.products.push(Product { name: "P{j}", kg: part.sum(), composition })
  }

  period
}

fn mixed_field(edit rng: Rng, name: Str, flows_to: Str) -> (Field, Flow) {
  meter_count = rng.below(3)
  is_sour = rng.below(2)
  var wells = List<Well>(), flows = List<Flow>()
  for w in 0..1 + rng.below(4) {
    hours = if w > 0 and rng.below(4) == 0 { 0 } else { 12 + rng.below(13) }
    hourly: Flow = [
      20_000 + rng.below(20_000),
      4000 + rng.below(4000),
      is_sour * (1000 + rng.below(1000)),
    ]
    flows.push(hourly.map(kg => kg * hours))
    has_analysis = meter_count == 0 or rng.below(2) == 0
    tested = WellTest {
      kg_per_hour: Millionths(misread(edit rng, hourly.sum())),
      uncertainty_percent: uncertainty(edit rng),
      composition: if has_analysis { analysis(edit rng, hourly) } else { none },
    }

    wells.push(Well { name: "W{w}", hours_open: Millionths(hours), test: tested })
  }

  produced = joined(flows)
  metered: List<Flow> = match meter_count {
    0 => []
    1 => [produced]
    else => light_and_heavy(produced)
  }

  meters = metered.map(flow => FieldMeter {
    kg: misread(edit rng, flow.sum()),
    uncertainty_percent: uncertainty(edit rng),
    composition: analysis(edit rng, flow),
  })

  owners: Map<Text, Percent> = Map.of_pairs([("Ann", 62.5), ("Bo", 37.5)])
  (Field { name, flows_to, meters, owners, wells }, produced)
}

// Adds two components that no field supplied to most of a mixed period's analyses of products and
// fuel. They come to at least a kilogram of each, and to less than a thousandth.
pub fn with_traces(take period: Period, seed: u64) -> Period {
  var rng = random.new(seed)
  period.components.insert(0, Component { name: "H2S", molar_mass: 34.08 })
  period.components.push(Component { name: "helium", molar_mass: 4.003 })
  for edit product in period.terminal.products { add_traces(edit rng, edit product.composition) }
  for edit junction in period.junctions {
    if edit junction.fuel is some(fuel) and edit fuel.composition is some(stated) {
      add_traces(edit rng, edit stated)
    }
  }

  period
}

fn add_traces(edit rng: Rng, edit composition: Composition) {
  if rng.below(4) == 0 { return }
  match edit composition {
    :mass_percent(parts) | :mole_percent(parts) => {
      parts["H2S"] = Millionths.units(25_000 + rng.below(10_000))
      parts["helium"] = Millionths.units(rng.below(Int(10).pow(rng.below(5))))
    }
  }
}

// Fields with very different mixtures, behind junction meters that have no analysis. Every reading
// is right but the first field's, which is a 20% meter that's out by up to 10%.
pub fn one_vague_period(seed: u64) -> Period {
  var rng = random.new(seed)
  var period = Period { components, terminal: Terminal { name: "Shore", products: [] }, fields: [] }
  places = List.filled_by(2 + rng.below(4), j => if j == 0 { Text("Shore") } else { "J{j}" })
  var arriving = List.filled(places.size, List<Flow>())
  for f in 0..places.size + rng.below(4) {
    var flow: Flow = List.filled_by(components.size, _ => rng.below(2) * rng.below(100_000))
    flow[rng.below(flow.size)] += 1_000_000
    at = (f + 1) % places.size
    arriving[at].push(flow)
    period.fields.push(
      simple_field("F{f}", places[at], flow.sum(), sure(edit rng), exact_analysis(flow))
    )
  }

  edit vague = period.fields[0].meters[0]
  vague.kg += rng.below(vague.kg / 5) - vague.kg / 10
  vague.uncertainty_percent = 20

  for j in reverse 1..places.size {
    to = rng.below(j)
    outflow = joined(arriving[j])
    arriving[to].push(outflow)
    meter = Meter { kg: outflow.sum(), uncertainty_percent: sure(edit rng) }
    period.junctions.push(Junction { name: places[j], flows_to: places[to], meter })
  }

  for c, kg in joined(arriving[0]) {
    name = components[c].name
    period.terminal.products.push(Product { name, kg, composition: pure(name) })
  }

  period
}

fn sure(edit rng: Rng) -> Uncertainty { Millionths.units(100_000 + rng.below(900_000)) }

fn exact_analysis(flow: Flow) -> Composition {
  var percents = Map<Text, Percent>()
  for c, kg in flow {
    percents[components[c].name] = Millionths.units(kg * 100_000_000 / flow.sum())
  }

  :mass_percent(percents)
}

fn joined(flows: [Flow]) -> Flow {
  List.filled_by(components.size, c => flows.sum(flow => flow[c]))
}

// Separates the gas from the liquids. Some of the propane goes each way.
fn light_and_heavy(flow: Flow) -> List<Flow> {
  [[flow[0], flow[1] / 4, flow[2]], [0, flow[1] - flow[1] / 4, 0]]
}

fn misread(edit rng: Rng, kg: Int) -> Int { kg - kg / 50 + rng.below(kg / 25 + 1) }

fn uncertainty(edit rng: Rng) -> Uncertainty { Millionths.units(100_000 + rng.below(10_000_000)) }

fn optional_analysis(edit rng: Rng, flow: Flow) -> Composition? {
  if rng.below(2) == 0 { none } else { analysis(edit rng, flow) }
}

fn analysis(edit rng: Rng, flow: Flow) -> Composition {
  by_moles = rng.below(2) == 0
  amounts = List.filled_by(flow.size, c => {
    F64(misread(edit rng, flow[c]))
      / if by_moles { F64(components[c].molar_mass else 1) } else { 1.0 }
  })

  var percents = Map<Text, Percent>()
  for c, amount in amounts {
    units = (amount / amounts.sum() * 1e8).to_int() else panic("a flow isn't empty")
    percents[components[c].name] = Millionths.units(units)
  }

  if by_moles { :mole_percent(percents) } else { :mass_percent(percents) }
}
