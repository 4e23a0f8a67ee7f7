// Periods for the tests of every module.
import json
import ./allocation { allocate, total_kg }
import ./composition { Component, Composition, Millionths, Percent }
import ./estimate { Estimate }
import ./mass { Kg }
import ./period { Field, FieldMeter, Fuel, Junction, Meter, Period, Product, Reading, Terminal }
import ./period { Uncertainty, Well, WellTest }
import ./stock { Holding }

pub const day_json: [u8] = embed "../examples/day.json"

// Alder and Birch flow through the compressor at North hub, and join Cedar at Tee.
pub fn day() -> Period { json.decode_strict<Period>(day_json) }

pub const two_fields_json: [u8] = embed "../examples/two_fields.json"

// Small enough to work by hand. East reads 1000 ± 10 kg and burns 100 kg, and West reads 1000 ± 20.
// That leaves 1900 kg, but 1850 landed, so East loses 10 kg and West loses 40.
pub fn two_fields() -> Period { json.decode_strict<Period>(two_fields_json) }

pub fn pure(component: Str) -> Composition {
  var percents = Map<Text, Percent>()
  percents[component] = 100
  :mass_percent(percents)
}

pub fn by_mass(percents: [(Text, Percent)]) -> Composition { :mass_percent(Map.of_pairs(percents)) }

// Shows estimates to the nearest kilogram, as in "100±3 none".
pub fn show(estimates: [Estimate?]) -> Text {
  estimates
    .map(part => {
      estimate = part else return "none"
      "{estimate.kg.round()}±{estimate.variance.sqrt().round()}"
    })
    .join(" ")
}

// A field with one meter, one owner, and one well whose test agrees with the meter. For "East", the
// well is "E1", and the owner is "East Co" unless another is given.
pub fn simple_field(
  name: Str,
  flows_to: Str,
  kg: Reading,
  uncertainty_percent: Uncertainty = 1,
  composition: Composition = pure("gas"),
  owner: Str? = none,
  fuel_exempt: Bool = false,
  test_percent: Uncertainty = 10,
) -> Field {
  Field {
    name,
    flows_to,
    fuel_exempt,
    meters: [FieldMeter { kg, uncertainty_percent, composition }],
    owners: Map.of_pairs([(Text(owner else "{name} Co"), 100)]),
    wells: [open_well("{name[..1]}1", kg, test_percent)],
  }
}

// It's named as a `simple_field` is, but has no meter, and its well is closed.
pub fn shut_in_field(name: Str, owner: Str? = none) -> Field {
  field = simple_field(name, "Shore", 0, owner: owner)
  Field { ..field, meters: [], wells: [closed_well(field.wells[0].name)] }
}

// A well whose test comes to `kg`. It's open for long enough that even a huge one has a valid rate.
pub fn open_well(
  name: Str,
  kg: Reading,
  uncertainty_percent: Uncertainty = 10,
  composition: Composition? = none,
) -> Well {
  tested = WellTest { kg_per_hour: Millionths.units(kg * 1000), uncertainty_percent, composition }
  Well { name, hours_open: 1000, test: tested }
}

pub fn closed_well(name: Str) -> Well { Well { name, hours_open: 0 } }

pub fn compressor(
  name: Str,
  flows_to: Str,
  kg: Reading,
  composition: Composition? = none,
) -> Junction {
  Junction { name, flows_to, fuel: Fuel { kg, composition } }
}

// What the well of a `simple_field` has in the line.
pub fn holding(field: Str, kg: Kg, component: Str = "gas") -> Holding {
  Holding { field, well: "{field[..1]}1", component, kg }
}

// A period of gas, oil and H2S, in which the fields landed so much sales gas.
pub fn simple_period(sales_kg: Reading, fields: [Field], junctions: [Junction] = []) -> Period {
  sales = Product { name: "sales", kg: sales_kg, composition: pure("gas") }
  Period {
    components: ["gas", "oil", "H2S"].map(name => Component { name }),
    terminal: Terminal { name: "Shore", products: [sales] },
    junctions,
    fields,
  }
}

// Two simple fields that flow straight to shore.
pub fn east_and_west(sales_kg: Reading, east_kg: Reading, west_kg: Reading) -> Period {
  fields = [simple_field("East", "Shore", east_kg), simple_field("West", "Shore", west_kg)]
  simple_period(sales_kg, fields)
}

pub fn with_stock(
  take period: Period,
  kg: Reading,
  uncertainty_percent: Uncertainty = 1,
) -> Period {
  period.terminal.stock = Meter { kg, uncertainty_percent }
  period
}

pub fn liquids(kg: Reading) -> Product { Product { name: "liquids", kg, composition: pure("oil") } }

// The message that a period is refused with, or "accepted".
pub fn verdict(period: Period, opening: [Holding]? = none) -> Text {
  _ = allocate(period, opening) catch problem { return problem.message() }
  "accepted"
}

// The kilograms that each field is taken to have produced.
pub fn produced_by_field(period: Period) -> List<Kg> {
  allocate(period).fields.map((_, field) => total_kg(field.total.produced))
}
