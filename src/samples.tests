// Periods for the tests of every module.
import json
import ./allocation { allocate }
import ./composition { Component, Composition, Millionths, Percent }
import ./estimate { Estimate }
import ./mass { Kg }
import ./period { Field, FieldMeter, Junction, Period, Product, Reading, Terminal, Uncertainty }
import ./period { Meter, Well, WellTest }
import ./stock { Holding }

pub const day_json: [u8] = embed "../examples/day.json"

// Alder and Birch flow through the compressor at North hub, and join Cedar at Tee.
pub fn day() -> Period { json.decode_strict<Period>(day_json) }

pub const two_fields_json: [u8] = embed "../examples/two_fields.json"

// Small enough to work by hand. East reads 1000 ± 10 kg and burns 100 kg, and West reads 1000 ± 20.
// That leaves 1900 kg, but 1850 landed, so East loses 10 kg and West loses 40.
pub fn two_fields() -> Period { json.decode_strict<Period>(two_fields_json) }

pub fn pure(component: Str) -> Composition {
  var percents = Map<Text, Percent>()
  percents[component] = 100
  :mass_percent(percents)
}

pub fn by_mass(percents: [(Text, Percent)]) -> Composition { :mass_percent(Map.of_pairs(percents)) }

// Shows estimates to the nearest kilogram, as in "100±3 none".
pub fn show(estimates: [Estimate?]) -> Text {
  estimates
    .map(part => {
      estimate = part else return "none"
      "{estimate.kg.round()}±{estimate.variance.sqrt().round()}"
    })
    .join(" ")
}

// A field with one owner and one meter, and a well whose 20% test agrees with the meter.
pub fn simple_field(
  name: Str,
  flows_to: Str,
  kg: Reading,
  uncertainty_percent: Uncertainty = 1,
  composition: Composition = pure("gas"),
) -> Field {
  tested = WellTest { kg_per_hour: Millionths.units(kg * 100_000), uncertainty_percent: 20 }
  Field {
    name,
    flows_to,
    meters: [FieldMeter { kg, uncertainty_percent, composition }],
    owners: Map.of_pairs([("{name} Co", 100)]),
    wells: [Well { name: "{name[..1]}1", hours_open: 10, test: tested }],
  }
}

// The same with a 10% test.
pub fn well_tested(take field: Field) -> Field {
  if edit field.wells[0].test is some(tested) { tested.uncertainty_percent = 10 }
  field
}

// What the well of a `simple_field` has in the line.
pub fn holding(field: Str, kg: Kg, component: Str = "gas") -> Holding {
  Holding { field, well: "{field[..1]}1", component, kg }
}

// A period of gas, oil and H2S, in which the fields landed so much sales gas.
pub fn simple_period(sales_kg: Reading, fields: [Field], junctions: [Junction] = []) -> Period {
  sales = Product { name: "sales", kg: sales_kg, composition: pure("gas") }
  Period {
    components: ["gas", "oil", "H2S"].map(name => Component { name }),
    terminal: Terminal { name: "Shore", products: [sales] },
    junctions,
    fields,
  }
}

pub fn with_stock(
  take period: Period,
  kg: Reading,
  uncertainty_percent: Uncertainty = 1,
) -> Period {
  period.terminal.stock = Meter { kg, uncertainty_percent }
  period
}

pub fn liquids(kg: Reading) -> Product { Product { name: "liquids", kg, composition: pure("oil") } }

// The message that a period is refused with, or "accepted".
pub fn verdict(period: Period, opening: [Holding]? = none) -> Text {
  _ = allocate(period, opening) catch problem { return problem.message() }
  "accepted"
}
