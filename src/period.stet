// The input: a pipe network, and all that was measured on it over one period.
import json { Json }
import ./composition { Component, Composition, Millionths, Name, Percent }
import ./problem { Fault, Problem, place }

// A billion tonnes, which is decades of flow for the largest pipelines. At this size a float still
// resolves a thousandth of a kilogram.
pub const max_kg = 1_000_000_000_000

pub type Reading = Int where 0 <= it <= max_kg

// The ranges of a rate and of the hours keep their product within `max_kg`.
pub type Rate = Millionths where 0 <= it <= 10_000_000
pub type Hours = Millionths where 0 <= it <= 100_000

// It can't be zero, since measurements that were all exact would leave a discrepancy nowhere to go.
pub type Uncertainty = Percent where it > 0, "must be above 0"

pub data Period {
  components: List<Component>,
  terminal: Terminal,
  junctions: List<Junction> = [],
  fields: List<Field>,
}

pub Period is Json

// `stock` is what the line holds at the period's end, past every junction.
pub data Terminal { name: Name, products: List<Product>, stock: Meter? = none }

// A stream that leaves the terminal. One that isn't saleable, such as a flare, is still allocated.
pub data Product { name: Name, kg: Reading, composition: Composition, saleable: Bool = true }

// A place where streams meet. It's a compressor if it burns fuel. Its meter is at its outlet, after
// the fuel has been taken.
pub data Junction { name: Name, flows_to: Name, meter: Meter? = none, fuel: Fuel? = none }

// A meter or fuel with no composition is given one from the readings upstream (see README.md).
pub data Meter { kg: Reading, uncertainty_percent: Uncertainty, composition: Composition? = none }
pub data Fuel { kg: Reading, composition: Composition? = none }

// The meters are side by side, such as one for gas and one for condensate, so they add up. A field
// that has none is measured by its well tests. If it's `fuel_exempt`, the others pay its fuel.
pub data Field {
  name: Name,
  flows_to: Name,
  fuel_exempt: Bool = false,
  meters: List<FieldMeter> = [],
  owners: Map<Text, Percent>,
  wells: List<Well>,
}

pub data FieldMeter { kg: Reading, uncertainty_percent: Uncertainty, composition: Composition }

// A well is closed if it was open for no hours, whatever its last test said.
pub data Well { name: Name, hours_open: Hours, test: WellTest? = none }

// A test with no composition has that of the field's meters.
pub data WellTest {
  kg_per_hour: Rate,
  uncertainty_percent: Uncertainty,
  composition: Composition? = none,
}

// The well's test, unless the well is closed or was tested dry.
pub fn Well.flowing_test(self) -> read WellTest? {
  tested = try @test
  if @hours_open > 0 and tested.kg_per_hour > 0 { tested } else { none }
}

pub fn Period.saleable_products(self) -> List<Text> {
  claim every product in @terminal.products { not product.saleable or result.has(product.name) }
  claim every name in result {
    any product in @terminal.products { product.saleable and product.name == name }
  }

  claim if @is_sound() { result.all_distinct(name => name) }

  @terminal.products.filter(product => product.saleable).map(product => Text(product.name))
}

pub spec fn Period.has_pipe(self, from: Str, to: Str) -> Bool {
  (any junction in @junctions { junction.name == from and junction.flows_to == to })
    or any field in @fields { field.name == from and field.flows_to == to }
}

// Whether following `flows_to` from the field comes to the named place.
pub spec fn Period.is_on_route(self, field: Field, name: Str) -> Bool {
  @reaches(field.flows_to, name)
}

pub spec fn Period.reaches(self, from: Str, to: Str) -> Bool {
  any pipes: Size { @leads_to(from, to, pipes) }
}

// It follows no more than so many pipes, since a period's may go round a loop.
pub spec fn Period.leads_to(self, from: Str, to: Str, pipes: Int) -> Bool {
  decreases max(pipes, 0)

  if from == to { return true }
  junction = @junctions.first_where(junction => junction.name == from) else return false
  pipes > 0 and @leads_to(junction.flows_to, to, pipes - 1)
}

// Whatever the field's meters show has a well to come from.
pub spec fn Field.has_source(self) -> Bool {
  (every meter in @meters { meter.kg == 0 }) or any well in @wells { well.is_flowing() }
}

pub spec fn Well.is_flowing(self) -> Bool {
  @hours_open > 0 and @test is some(tested) and tested.kg_per_hour > 0
}

// What the proofs rely on, of all that `check` looks at.
pub spec fn Period.is_sound(self) -> Bool {
  @components.all_distinct(component => component.name)
    and @terminal.products.all_distinct(product => product.name)
    and every field in @fields { field.is_sound() }
}

pub spec fn Field.is_sound(self) -> Bool {
  @has_source()
    and @wells.all_distinct(well => well.name)
    and @owners.values().sum(percent => percent.units) == 100_000_000
}

// Fails if any part of the period makes no sense by itself. The network checks how they're joined.
pub fn Period.check(self) {
  claim if succeeds { @is_sound() }

  check_unique("components", @components.map(component => component.name))
  at_terminal = place("terminal", @terminal.name)
  check_unique(at_terminal, @terminal.products.map(product => product.name))
  for product in @terminal.products {
    @check_composition(place("product", product.name), product.composition)
  }

  if @terminal.stock is some(stock) {
    @check_composition("{at_terminal}, stock", stock.composition)
  }

  for junction in @junctions {
    at = place("junction", junction.name)
    if junction.meter is some(meter) { @check_composition("{at}, meter", meter.composition) }
    if junction.fuel is some(fuel) { @check_composition("{at}, fuel", fuel.composition) }
  }

  landed = @terminal.products.sum(product => i128(product.kg))
  check_total(at_terminal, landed + @junctions.sum(junction => i128(junction.fuel?.kg else 0)))
  for field in @fields { @check_field(field) }
}

fn Period.check_field(self, field: Field) {
  claim if succeeds { field.is_sound() }

  at = place("field", field.name)
  check_owners(at, field.owners)
  check_total(at, field.meters.sum(meter => i128(meter.kg)))
  for meter in field.meters { @check_composition("{at}, meter", meter.composition) }

  check_unique(at, field.wells.map(well => well.name))
  for well in field.wells {
    at_well = "{at}, {place("well", well.name)}"
    if well.test is some(tested) {
      @check_composition(at_well, tested.composition)
    } else if well.hours_open > 0 {
      fail Problem { place: at_well, fault: :untested }
    }

    if field.meters.is_empty()
        and well.flowing_test() is some(tested)
        and tested.composition is none {
      fail Problem { place: at_well, fault: :no_composition }
    }
  }

  // Carrying on would either credit a closed well or give this field's gas to the others.
  if field.meters.any(meter => meter.kg > 0)
      and field.wells.all(well => well.flowing_test() is none) {
    fail Problem { place: at, fault: :no_flowing_well }
  }
}

fn Period.check_composition(self, at: Str, composition: Composition?) {
  given = composition else return
  if given.fault(@components) is some(fault) { fail Problem { place: at, fault } }
}

fn check_owners(at: Str, owners: Map<Text, Percent>) {
  claim if succeeds { owners.values().sum(percent => percent.units) == 100_000_000 }

  var total: Millionths = 0
  for name, percent in owners {
    if name.is_blank() { fail Problem { place: at, fault: :unnamed_owner } }
    total += percent
  }

  if total != 100 {
    fail Problem { place: at, fault: :owners_total(total.text().without_trailing_zeros()) }
  }
}

pub fn check_total(at: Str, kg: i128) {
  if kg > max_kg { fail Problem { place: at, fault: :too_much } }
}

fn check_unique(at: Str, names: [Name]) {
  claim if succeeds { names.all_distinct(name => name) }

  var seen = Set<Text>()
  for name in names {
    if seen.has(name) { fail Problem { place: at, fault: :repeated_name(name) } }
    seen.add(name)
  }
}
