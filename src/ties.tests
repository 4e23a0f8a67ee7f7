// Periods in which two shares have the same remainder, so that the order decides who's rounded up.
import random { Rng }
import ./allocation { Share, allocate, total_kg }
import ./composition { Component, Composition, Millionths, Percent }
import ./lookups { entry, kg, route }
import ./period { Field, Fuel, Junction, Meter, Period, Product, Well, WellTest }
import ./samples { by_mass, holding, liquids, open_well, pure, simple_field, simple_period }
import ./samples { with_stock }
import ./statement { statement }
import ./stock { Holding }

test "shares of 995.5 and 999.5 kg come to 996 and 999" {
  fields = [simple_field("A", "Shore", 1000, 3), simple_field("B", "Shore", 1000, 1)]
  period = simple_period(1995, fields)
  expect statement(period, allocate(period)) == """
    Owner     sales
    A Co        996
      A / A1    996
    B Co        999
      B / B1    999

    Field  produced  fuel  sales
    A           996     0    996
      A1        996     0    996
    B           999     0    999
      B1        999     0    999

    Junction     in  fuel    out
    Shore     1,995     0  1,995

    Measurement         measured  uncertainty  allocated  change
    A (field meters)       1,000           30        996      -4
    A / A1 (well test)     1,000          100        996      -4
    B (field meters)       1,000           10        999      -1
    B / B1 (well test)     1,000          100        999      -1

    """
}

// The sales are 2,994.5 kg of gas, 2,000 of oil and 5.5 of H2S.
test "a tie between components doesn't make a trace too large" {
  var period = simple_period(5000, [simple_field("A", "Shore", 0)])
  period.terminal.products[0].composition = by_mass([("gas", 59.89), ("oil", 40), ("H2S", 0.11)])
  composition = by_mass([("gas", 60), ("oil", 40)])
  tested = WellTest { kg_per_hour: 500, uncertainty_percent: 1, composition }
  period.fields[0].meters = []
  period.fields[0].wells = [Well { name: "A1", hours_open: 10, test: tested }]
  expect statement(period, allocate(period)) == """
    Owner     sales
    A Co      5,000
      A / A1  5,000

    Field  produced  fuel  sales
    A         5,000     0  5,000
      A1      5,000     0  5,000

    Junction     in  fuel    out
    Shore     5,000     0  5,000

    Measurement         measured  uncertainty  allocated  change
    A / A1 (well test)     5,000           50      5,000       0

    Left out of "sales": 5 kg of "H2S"

    """
}

fn forked_hub() -> List<Junction> {
  [
    Junction { name: "Hub", flows_to: "Shore", fuel: Fuel { kg: 101 } },
    Junction { name: "Left", flows_to: "Hub" },
    Junction { name: "Right", flows_to: "Hub" },
  ]
}

// Each field is two junctions from shore, and the second field's junction is listed first.
test "of two fields that are as far from shore, the first listed pays a tied kilogram of fuel" {
  fields = [simple_field("A", "Right", 1000), simple_field("B", "Left", 1000)]
  shares = allocate(simple_period(1899, fields, forked_hub())).fields
  expect shares.map((_, field) => field.total.fuel["Hub"]["gas"]) == [51, 50]
}

test "a field that's nearer to shore pays a tied kilogram of fuel before those listed earlier" {
  fields = [
    simple_field("A", "Right", 1000),
    simple_field("B", "Left", 1000),
    simple_field("C", "Hub", 1000),
  ]
  period = simple_period(2899, fields, forked_hub())
  expect statement(period, allocate(period)) == """
    Owner     sales
    A Co        966
      A / A1    966
    B Co        967
      B / B1    967
    C Co        966
      C / C1    966

    Field  produced  fuel  sales
    A         1,000    34    966
      A1      1,000    34    966
    B         1,000    33    967
      B1      1,000    33    967
    C         1,000    34    966
      C1      1,000    34    966

    Junction     in  fuel    out
    Shore     2,899     0  2,899
    Hub       3,000   101  2,899
    Left      1,000     0  1,000
    Right     1,000     0  1,000

    Measurement         measured  uncertainty  allocated  change
    A (field meters)       1,000           10      1,000       0
    A / A1 (well test)     1,000          100      1,000       0
    B (field meters)       1,000           10      1,000       0
    B / B1 (well test)     1,000          100      1,000       0
    C (field meters)       1,000           10      1,000       0
    C / C1 (well test)     1,000          100      1,000       0

    """
}

// README.md's rule, for shares of exactly `numerators` over `denominator`, which add up to a whole.
fn rounded(numerators: [i128], denominator: i128) -> List<Int> {
  var shares = numerators.map(numerator => Int(numerator / denominator))
  var remainders = numerators.map(numerator => numerator % denominator)
  for _ in 0..Int(remainders.sum() / denominator) {
    first = remainders.find(remainders.max() else 0) else panic("there's a share")
    shares[first] += 1
    remainders[first] = 0
  }

  shares
}

fn in_proportion(total: Int, weights: [Int]) -> List<Int> {
  rounded(weights.map(weight => i128(total) * weight), weights.sum())
}

// Each estimate takes a part of the discrepancy by its variance.
fn fitted(total: Int, estimates: [Int], variances: [Int]) -> List<Int> {
  numerators = List.filled_by(estimates.size, i => {
    i128(estimates[i]) * variances.sum() + i128(total - estimates.sum()) * variances[i]
  })

  rounded(numerators, variances.sum())
}

// Three percentages that add up to 100, in steps of `step` millionths.
fn round_percents(edit rng: Rng, step: Int) -> List<Int> {
  (second, third) = (step * rng.below(50_000_000 / step), step * rng.below(50_000_000 / step))
  [100_000_000 - second - third, second, third]
}

const names: List<Text> = ["gas", "oil", "H2S"]

fn by_name(units: [Int]) -> Map<Text, Percent> {
  Map.of_pairs(
    List.filled_by(names.size, c => (copy names[c], Percent(Millionths.units(units[c]))))
  )
}

test "an analysis is split by largest remainders at any size, by mass or by moles" (seed: u64) {
  var rng = random.new(seed)
  for _ in 0..20 {
    percents = round_percents(edit rng, Int(10).pow(4 + rng.below(4)))
    molar_masses = List.filled_by(3, _ => 1 + rng.below(3))
    components = List.filled_by(3, c => {
      Component { name: names[c], molar_mass: Millionths.units(molar_masses[c] * 16_043_000) }
    })

    total = rng.below(1000) * 5 * Int(10).pow(rng.below(4)) + rng.below(2) * 990_000_000_000
    expect Composition.mass_percent(by_name(percents)).split(total, components)
      == in_proportion(total, percents)
    expect Composition.mole_percent(by_name(percents)).split(total, components)
      == in_proportion(total, List.filled_by(3, c => percents[c] * molar_masses[c]))
  }
}

// Two to four readings in round numbers, at 1% to 3%. The variances are in proportion.
type RoundReadings { kg: List<Int>, percents: List<Int>, variances: List<Int> }

fn round_readings(edit rng: Rng) -> RoundReadings {
  unit = Int(10).pow(3 + rng.below(6))
  sizes = List.filled_by(2 + rng.below(3), _ => 1 + rng.below(2))
  percents = sizes.map(_ => 1 + rng.below(3))
  variances = List.filled_by(sizes.size, i => (sizes[i] * percents[i]).pow(2))
  RoundReadings { kg: sizes.map(size => size * unit), percents, variances }
}

test "a discrepancy is rounded by largest remainders among fields, and among a field's wells" (
  seed: u64,
) {
  var rng = random.new(seed)
  readings = round_readings(edit rng)
  total = readings.kg.sum() + rng.below(200) - 100
  expected = fitted(total, readings.kg, readings.variances)
  fields = List.filled_by(expected.size, f => {
    simple_field("F{f}", "Shore", readings.kg[f], Millionths(readings.percents[f]))
  })

  shares = allocate(simple_period(total, fields)).fields
  expect shares.map((_, field) => total_kg(field.total.produced)) == expected

  var only = simple_field("East", "Shore", total)
  only.wells = List.filled_by(expected.size, w => {
    open_well("W{w}", readings.kg[w], Millionths(readings.percents[w]))
  })

  wells = entry(allocate(simple_period(total, [only])).fields, "East").wells
  expect wells.map((_, well) => total_kg(well.produced)) == expected
}

// The first field flows through Hub, whose meter says just what the field's does, and so halves its
// variance. That field is listed last, but a junction comes before any field.
test "a discrepancy is rounded by largest remainders behind a junction's meter" (seed: u64) {
  var rng = random.new(seed)
  readings = round_readings(edit rng)
  total = readings.kg.sum() + rng.below(200) - 100
  meter = Meter { kg: readings.kg[0], uncertainty_percent: Millionths(readings.percents[0]) }
  fields = List.filled_by(readings.kg.size, f => {
    flows_to = if f == 0 { "Hub" } else { "Shore" }
    simple_field("F{f}", flows_to, readings.kg[f], Millionths(readings.percents[f]))
  })

  hub = Junction { name: "Hub", flows_to: "Shore", meter }
  shares = allocate(simple_period(total, fields[1..] + fields[..1], [hub])).fields
  variances = List.filled_by(fields.size, f => readings.variances[f] * if f == 0 { 1 } else { 2 })
  expect fields.map(field => total_kg(entry(shares, field.name).total.produced))
    == fitted(total, readings.kg, variances)
}

test "fuel with no analysis is split by largest remainders" (seed: u64) {
  var rng = random.new(seed)
  percents = round_percents(edit rng, Int(10).pow(6 + rng.below(2)))
  fuel = Fuel { kg: 5 * rng.below(200) + rng.below(2) * 90_000_000 }
  east = simple_field("East", "Hub", 100_000_000, 1, :mass_percent(by_name(percents)))
  period = simple_period(0, [east], [Junction { name: "Hub", flows_to: "Shore", fuel }])
  burned = entry(allocate(period).junctions, "Hub").fuel
  expect names.map(name => kg(burned, name)) == in_proportion(fuel.kg, percents)
}

// Of 1 kg, the second field's share is just a millionth of a kilogram more than the first's.
test "remainders that are a millionth of a kilogram apart aren't tied" {
  fields = [simple_field("A", "Shore", 0), simple_field("B", "Shore", 0)]
  var period = simple_period(1, fields)
  for f, edit field in period.fields {
    kg_per_hour = Millionths.units(499_999 + f)
    tested = WellTest { kg_per_hour, uncertainty_percent: 1, composition: pure("gas") }
    field.meters = []
    field.wells = [Well { name: "W", hours_open: 1, test: tested }]
  }

  expect allocate(period).fields.map((_, field) => total_kg(field.total.produced)) == [0, 1]
}

// Equal fields, anywhere in a tree of junctions that all flows through Hub. It all lands.
fn equal_fields(edit rng: Rng) -> Period {
  var junctions: List<Junction> = [Junction { name: "Hub", flows_to: "Shore" }]
  for j in 0..rng.below(7) {
    junctions.push(Junction { name: "J{j}", flows_to: junctions[rng.below(j + 1)].name })
  }

  rng.shuffle(edit junctions)
  fields = List.filled_by(2 + rng.below(6), f => {
    simple_field("F{f}", junctions[rng.below(junctions.size)].name, 1000)
  })

  simple_period(1000 * fields.size, fields, junctions)
}

// Expects the fields to divide `total` equally, with the odd kilograms in README.md's order.
fn expect_in_order(period: Period, opening: [Holding]?, total: Int, part: fn(Share) -> Int) {
  shares = allocate(period, opening).fields
  in_order = period.fields.sorted_by(field => route(period, field).size)
  expect in_order.map(field => part(entry(shares, field.name).total))
    == in_proportion(total, in_order.map(_ => 1))
}

test "fuel is rounded by distance from shore, and then as listed, exempt or not" (
  seed: u64,
  fuel_kg: u8,
  fuel_exempt: Bool,
) {
  var rng = random.new(seed)
  var period = equal_fields(edit rng)
  period.terminal.products[0].kg -= fuel_kg
  for edit field in period.fields { field.fuel_exempt = fuel_exempt }
  for edit junction in period.junctions {
    if junction.name == "Hub" { junction.fuel = Fuel { kg: fuel_kg } }
  }

  expect_in_order(period, none, fuel_kg, share => share.fuel.values().sum(total_kg))
}

test "products and the gas and stock that land are rounded by distance from shore, then as listed" (
  seed: u64,
  landed: u8,
) {
  var rng = random.new(seed)
  plain = equal_fields(edit rng)
  all = plain.terminal.products[0].kg

  var two_products = copy plain
  two_products.terminal.products[0].kg = landed
  two_products.terminal.products.push(Product {
    name: "rest",
    kg: all - landed,
    composition: pure("gas"),
  })

  expect_in_order(two_products, none, landed, share => share.product_kg("sales"))

  var filling = with_stock(plain, all - landed)
  filling.terminal.products[0].kg = landed
  expect_in_order(filling, [], landed, share => share.product_kg("sales"))

  var drawing = with_stock(plain, 0)
  drawing.terminal.products.push(liquids(landed))
  var opening = plain.fields.map(field => holding(field.name, 1000, "oil"))
  rng.shuffle(edit opening)
  expect_in_order(drawing, opening, landed, share => share.product_kg("liquids"))
}
