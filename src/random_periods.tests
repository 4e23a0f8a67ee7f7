// Makes periods whose readings have nothing to do with each other, from nothing to the very large.
import random { Rng }
import ./composition { Component, Composition, Millionths, Percent }
import ./lookups { held_of }
import ./period { Field, FieldMeter, Fuel, Junction, Meter, Period, Product, Reading, Terminal }
import ./period { Uncertainty, Well, WellTest }
import ./readings { field_shortfall, junction_shortfall, most_allowed, read_in_all }
import ./readings { shown_in_products, supplied_at }
import ./stock { Holding }

pub const components: List<Component> = [
  Component { name: "methane", molar_mass: 16.043 },
  Component { name: "propane", molar_mass: 44.097 },
  Component { name: "CO2", molar_mass: 44.01 },
]

// A wild period with no failed meter, and no more products than the fields' readings allow.
pub fn random_period(seed: u64) -> Period { trim_products(well_metered_period(seed), []) }

// While too much lands of a component that a field supplied, halves the product that has the most.
pub fn trim_products(take period: Period, opening: [Holding]) -> Period {
  is_supplied = supplied_at(period, period.terminal.name)
  loop {
    before = period.terminal.products.sum(product => product.kg)
    for c, component in period.components {
      shown = shown_in_products(period, c)
      allowed = most_allowed(period, held_of(opening, component.name), read_in_all(period, c))
      if is_supplied[c] and shown.sum() > F64(allowed) and shown.find_max_by(kg => kg) is some(j) {
        period.terminal.products[j].kg /= 2
      }
    }

    if period.terminal.products.sum(product => product.kg) == before { return period }
  }
}

// A wild period with no failed meter. One that read too little is raised just enough, except that a
// field whose meters read nothing has its wells closed.
pub fn well_metered_period(seed: u64) -> Period {
  var period = wild_period(seed)
  for edit field in period.fields {
    if field_shortfall(field) == 0 { continue }
    if field.meters.any(meter => meter.kg > 0) {
      field.meters[0].kg += field_shortfall(field)
    } else {
      for edit well in field.wells { well.hours_open = 0 }
    }
  }

  for j in 0..period.junctions.size {
    shortfall = junction_shortfall(period, period.junctions[j])
    if edit period.junctions[j].meter is some(meter) { meter.kg += shortfall }
  }

  period
}

// Most of these have a failed meter.
pub fn wild_period(seed: u64) -> Period {
  var rng = random.new(seed)
  var places: List<Text> = ["Shore"], junctions = List<Junction>()
  for j in 0..rng.below(5) {
    junctions.push(random_junction(edit rng, "J{j}", places))
    places.push("J{j}")
  }

  rng.shuffle(edit junctions)
  fields = List.filled_by(rng.below(12), f => random_field(edit rng, "F{f}", places))
  products = List.filled_by(rng.below(4), j => Product {
    name: "P{j}",
    kg: mass(edit rng),
    composition: mixture(edit rng),
    saleable: rng.below(4) > 0,
  })

  Period { components, terminal: Terminal { name: "Shore", products }, junctions, fields }
}

// Gives a period a stock reading, and returns an opening stock, that are as wild as the rest. Some
// fields are shut in, so that only the stock has what they supplied.
pub fn add_wild_stock(edit period: Period, seed: u64) -> List<Holding> {
  var rng = random.new(seed), opening = List<Holding>()
  period.terminal.stock = Meter {
    kg: mass(edit rng),
    uncertainty_percent: uncertainty(edit rng),
    composition: optional_mixture(edit rng),
  }

  (sparseness, closures) = (1 + rng.below(20), rng.below(4))
  for edit field in period.fields {
    if rng.below(4) < closures { shut_in(edit field) }
    for well in field.wells {
      for component in period.components {
        if rng.below(sparseness) > 0 { continue }
        kg = mass(edit rng) / 10
        opening.push(Holding { field: field.name, well: well.name, component: component.name, kg })
      }
    }
  }

  rng.shuffle(edit opening)
  opening
}

// Makes about a quarter, a half or three quarters of the fields exempt from fuel.
pub fn with_exemptions(take period: Period, seed: u64) -> Period {
  var rng = random.new(seed)
  quarters = 1 + rng.below(3)
  for edit field in period.fields { field.fuel_exempt = rng.below(4) < quarters }
  period
}

pub fn shut_in(edit field: Field) {
  for edit meter in field.meters { meter.kg = 0 }
  for edit well in field.wells { well.hours_open = 0 }
}

fn random_junction(edit rng: Rng, name: Str, places: [Text]) -> Junction {
  var junction = Junction { name, flows_to: places[rng.below(places.size)] }
  if rng.below(2) == 0 {
    junction.fuel = Fuel { kg: mass(edit rng), composition: optional_mixture(edit rng) }
  }

  if rng.below(2) == 0 {
    junction.meter = Meter {
      kg: mass(edit rng),
      uncertainty_percent: uncertainty(edit rng),
      composition: optional_mixture(edit rng),
    }
  }

  junction
}

fn random_field(edit rng: Rng, name: Str, places: [Text]) -> Field {
  meters = List.filled_by(rng.below(3), _ => FieldMeter {
    kg: mass(edit rng),
    uncertainty_percent: uncertainty(edit rng),
    composition: mixture(edit rng),
  })

  var wells = List.filled_by(1 + rng.below(4), w => Well {
    name: "W{w}",
    hours_open: Millionths(if w > 0 and rng.below(3) == 0 { 0 } else { 1 + rng.below(744) }),
    test: WellTest {
      kg_per_hour: Millionths.units(mass(edit rng) * 100 + if w == 0 { 1 } else { 0 }),
      uncertainty_percent: uncertainty(edit rng),
      composition: if meters.is_empty() { mixture(edit rng) } else { optional_mixture(edit rng) },
    },
  })

  rng.shuffle(edit wells)
  owners = percents(edit rng, ["Ann", "Bo", "Cy"])
  Field { name, flows_to: places[rng.below(places.size)], meters, owners, wells }
}

fn mass(edit rng: Rng) -> Reading { rng.below(Int(10).pow(rng.below(12))) }

fn uncertainty(edit rng: Rng) -> Uncertainty {
  Millionths.units(1 + rng.below(Int(10).pow(rng.below(9))))
}

fn optional_mixture(edit rng: Rng) -> Composition? {
  if rng.below(2) == 0 { none } else { mixture(edit rng) }
}

fn mixture(edit rng: Rng) -> Composition {
  parts = percents(edit rng, components.map(component => Text(component.name)))
  if rng.below(2) == 0 { :mass_percent(parts) } else { :mole_percent(parts) }
}

// They add up to 100. Some are zero, some are left out and some are a trace.
fn percents(edit rng: Rng, take names: List<Text>) -> Map<Text, Percent> {
  rng.shuffle(edit names)
  var parts = Map<Text, Percent>(), left: Millionths = 100
  for name in names[1..] {
    if rng.below(4) == 0 { continue }
    part = Millionths.units(rng.below(if rng.below(4) == 0 { 3 } else { left.units }))
    parts[name] = min(part, left)
    left -= min(part, left)
  }

  parts[names[0]] = left
  parts
}
