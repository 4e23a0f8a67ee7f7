// Periods with fields that are exempt from fuel.
import json
import ./allocation { Allocation, Masses, allocate }
import ./audit { audit }
import ./lookups { entry }
import ./noisy_periods { mixed_period }
import ./period { Field, Fuel, Junction, Period }
import ./random_periods { add_wild_stock, random_period, trim_products, with_exemptions }
import ./samples { by_mass, compressor, holding, liquids, open_well, simple_field, simple_period }
import ./samples { verdict, with_stock }
import ./statement { statement }
import ./stock { Holding }

test "the paying fields behind a compressor make up an exempt field's part" {
  fields = [
    simple_field("East", "Hub", 1000, owner: "Ann", fuel_exempt: true),
    simple_field("West", "Hub", 1000, owner: "Bo"),
    simple_field("North", "Hub", 2000, owner: "Cy"),
    simple_field("South", "Shore", 1000, owner: "Di"),
  ]
  period = simple_period(4910, fields, [compressor("Hub", "Shore", 90)])
  expect statement(period, allocate(period)) == """
    Owner         sales
    Ann           1,000
      East / E1   1,000
    Bo              970
      West / W1     970
    Cy            1,940
      North / N1  1,940
    Di            1,000
      South / S1  1,000

    Field  produced  fuel  sales
    East      1,000     0  1,000
      E1      1,000     0  1,000
    West      1,000    30    970
      W1      1,000    30    970
    North     2,000    60  1,940
      N1      2,000    60  1,940
    South     1,000     0  1,000
      S1      1,000     0  1,000

    Junction     in  fuel    out
    Shore     4,910     0  4,910
    Hub       4,000    90  3,910

    Measurement             measured  uncertainty  allocated  change
    East (field meters)        1,000           10      1,000       0
    East / E1 (well test)      1,000          100      1,000       0
    West (field meters)        1,000           10      1,000       0
    West / W1 (well test)      1,000          100      1,000       0
    North (field meters)       2,000           20      2,000       0
    North / N1 (well test)     2,000          200      2,000       0
    South (field meters)       1,000           10      1,000       0
    South / S1 (well test)     1,000          100      1,000       0

    """
}

test "paying fields divide each component of the fuel by itself, and then among wells and owners" {
  var fields = [
    simple_field("East", "Hub", 10_000, owner: "Ann", fuel_exempt: true),
    simple_field("West", "Hub", 10_000, owner: "Bo"),
    simple_field("North", "Hub", 10_000, owner: "Cy"),
  ]
  fields[0].meters[0].composition = by_mass([("gas", 50), ("oil", 50)])
  fields[1].meters[0].composition = by_mass([("gas", 90), ("oil", 10)])
  fields[2].meters[0].composition = by_mass([("gas", 70), ("oil", 30)])
  fields[1].owners = Map.of_pairs([("Ann", 40), ("Bo", 60)])
  fields[1].wells = [open_well("W1", 6000), open_well("W2", 4000)]
  fuel = Fuel { kg: 1000, composition: by_mass([("gas", 80), ("oil", 20)]) }
  var period = simple_period(20_200, fields, [Junction { name: "Hub", flows_to: "Shore", fuel }])
  period.terminal.products.push(liquids(8800))
  expect json.pretty(json.encode(allocate(period))) == json.pretty(by_component_json)
}

const by_component_json = """
  \{
    "junctions": \{
      "Shore": \{
        "inflows": \{"Hub": \{"gas": 20200, "oil": 8800}},
        "fuel": \{},
        "outflow": \{"gas": 20200, "oil": 8800}
      },
      "Hub": \{
        "inflows": \{
          "East": \{"gas": 5000, "oil": 5000},
          "West": \{"gas": 9000, "oil": 1000},
          "North": \{"gas": 7000, "oil": 3000}
        },
        "fuel": \{"gas": 800, "oil": 200},
        "outflow": \{"gas": 20200, "oil": 8800}
      }
    },
    "fields": \{
      "East": \{
        "total": \{"produced": \{"gas": 5000, "oil": 5000}, "fuel": \{},
          "products": \{"sales": \{"gas": 5000}, "liquids": \{"oil": 5000}}},
        "wells": \{
          "E1": \{"produced": \{"gas": 5000, "oil": 5000}, "fuel": \{},
            "products": \{"sales": \{"gas": 5000}, "liquids": \{"oil": 5000}}}
        }
      },
      "West": \{
        "total": \{"produced": \{"gas": 9000, "oil": 1000}, "fuel": \{"Hub": \{"gas": 450, "oil": 50}},
          "products": \{"sales": \{"gas": 8550}, "liquids": \{"oil": 950}}},
        "wells": \{
          "W1": \{"produced": \{"gas": 5400, "oil": 600}, "fuel": \{"Hub": \{"gas": 270, "oil": 30}},
            "products": \{"sales": \{"gas": 5130}, "liquids": \{"oil": 570}}},
          "W2": \{"produced": \{"gas": 3600, "oil": 400}, "fuel": \{"Hub": \{"gas": 180, "oil": 20}},
            "products": \{"sales": \{"gas": 3420}, "liquids": \{"oil": 380}}}
        }
      },
      "North": \{
        "total": \{"produced": \{"gas": 7000, "oil": 3000}, "fuel": \{"Hub": \{"gas": 350, "oil": 150}},
          "products": \{"sales": \{"gas": 6650}, "liquids": \{"oil": 2850}}},
        "wells": \{
          "N1": \{"produced": \{"gas": 7000, "oil": 3000}, "fuel": \{"Hub": \{"gas": 350, "oil": 150}},
            "products": \{"sales": \{"gas": 6650}, "liquids": \{"oil": 2850}}}
        }
      }
    },
    "owners": \{
      "Ann": \{
        "products": \{"sales": 8420, "liquids": 5380},
        "wells": [
          \{"field": "East", "well": "E1", "products": \{"sales": 5000, "liquids": 5000}},
          \{"field": "West", "well": "W1", "products": \{"sales": 2052, "liquids": 228}},
          \{"field": "West", "well": "W2", "products": \{"sales": 1368, "liquids": 152}}
        ]
      },
      "Bo": \{
        "products": \{"sales": 5130, "liquids": 570},
        "wells": [
          \{"field": "West", "well": "W1", "products": \{"sales": 3078, "liquids": 342}},
          \{"field": "West", "well": "W2", "products": \{"sales": 2052, "liquids": 228}}
        ]
      },
      "Cy": \{
        "products": \{"sales": 6650, "liquids": 2850},
        "wells": [
          \{"field": "North", "well": "N1", "products": \{"sales": 6650, "liquids": 2850}}
        ]
      }
    },
    "adjustments": [
      \{"kind": "field_meters", "site": "East",
       "measured_kg": 10000, "uncertainty_kg": 100, "allocated_kg": 10000, "suspect": false},
      \{"kind": "well_test", "site": "East", "well": "E1",
       "measured_kg": 10000, "uncertainty_kg": 1000, "allocated_kg": 10000, "suspect": false},
      \{"kind": "field_meters", "site": "West",
       "measured_kg": 10000, "uncertainty_kg": 100, "allocated_kg": 10000, "suspect": false},
      \{"kind": "well_test", "site": "West", "well": "W1",
       "measured_kg": 6000, "uncertainty_kg": 600, "allocated_kg": 6000, "suspect": false},
      \{"kind": "well_test", "site": "West", "well": "W2",
       "measured_kg": 4000, "uncertainty_kg": 400, "allocated_kg": 4000, "suspect": false},
      \{"kind": "field_meters", "site": "North",
       "measured_kg": 10000, "uncertainty_kg": 100, "allocated_kg": 10000, "suspect": false},
      \{"kind": "well_test", "site": "North", "well": "N1",
       "measured_kg": 10000, "uncertainty_kg": 1000, "allocated_kg": 10000, "suspect": false}
    ],
    "left_out": []
  }
  """

test "an exempt field pays at no compressor on its way, and still takes its part of a loss" {
  var fields = [
    simple_field("East", "Far", 1000, owner: "Ann", fuel_exempt: true),
    simple_field("West", "Far", 1000, owner: "Bo"),
    simple_field("North", "Near", 2000, owner: "Cy"),
  ]
  fields[1].meters[0].uncertainty_percent = 2
  period =
    simple_period(3690, fields, [compressor("Near", "Shore", 100), compressor("Far", "Near", 120)])
  expect statement(period, allocate(period)) == """
    Owner         sales
    Ann             990
      East / E1     990
    Bo              810
      West / W1     810
    Cy            1,890
      North / N1  1,890

    Field  produced  fuel  sales
    East        990     0    990
      E1        990     0    990
    West        960   150    810
      W1        960   150    810
    North     1,960    70  1,890
      N1      1,960    70  1,890

    Junction     in  fuel    out
    Shore     3,690     0  3,690
    Near      3,790   100  3,690
    Far       1,950   120  1,830

    Measurement             measured  uncertainty  allocated  change
    East (field meters)        1,000           10        990     -10
    East / E1 (well test)      1,000          100        990     -10
    West (field meters)        1,000           20        960     -40  suspect
    West / W1 (well test)      1,000          100        960     -40
    North (field meters)       2,000           20      1,960     -40  suspect
    North / N1 (well test)     2,000          200      1,960     -40

    """
}

test "fuel with no analysis has a mixture that counts the exempt field's gas" {
  var fields = [
    simple_field("East", "Hub", 1000, owner: "Ann", fuel_exempt: true),
    simple_field("West", "Hub", 1000, owner: "Bo"),
  ]
  fields[1].meters[0].composition = by_mass([("gas", 60), ("oil", 40)])
  var period = simple_period(1520, fields, [compressor("Hub", "Shore", 100)])
  period.terminal.products.push(liquids(380))
  expect statement(period, allocate(period)) == """
    Owner        sales  liquids
    Ann          1,000        0
      East / E1  1,000        0
    Bo             520      380
      West / W1    520      380

    Field  produced  fuel  sales  liquids
    East      1,000     0  1,000        0
      E1      1,000     0  1,000        0
    West      1,000   100    520      380
      W1      1,000   100    520      380

    Junction     in  fuel    out
    Shore     1,900     0  1,900
    Hub       2,000   100  1,900

    Measurement            measured  uncertainty  allocated  change
    East (field meters)       1,000           10      1,000       0
    East / E1 (well test)     1,000          100      1,000       0
    West (field meters)       1,000           10      1,000       0
    West / W1 (well test)     1,000          100      1,000       0

    """
}

test "what an exempt field keeps lands or stays in the line like the rest" {
  fields = [
    simple_field("East", "Hub", 1000, owner: "Ann", fuel_exempt: true),
    simple_field("West", "Hub", 1000, owner: "Bo"),
  ]
  period = with_stock(simple_period(1100, fields, [compressor("Hub", "Shore", 200)]), 900)
  opening = [holding("East", 100), holding("West", 100)]
  expect statement(period, allocate(period, opening)) == """
    Owner        sales
    Ann            600
      East / E1    600
    Bo             500
      West / W1    500

    Field  produced  fuel  sales  opening  closing
    East      1,000     0    600      100      500
      E1      1,000     0    600      100      500
    West      1,000   200    500      100      400
      W1      1,000   200    500      100      400

    Junction     in  fuel    out  opening  closing
    Shore     1,800     0  1,100      200      900
    Hub       2,000   200  1,800        0        0

    Measurement            measured  uncertainty  allocated  change
    East (field meters)       1,000           10      1,000       0
    East / E1 (well test)     1,000          100      1,000       0
    West (field meters)       1,000           10      1,000       0
    West / W1 (well test)     1,000          100      1,000       0
    Shore (line stock)          900            9        900       0

    """
}

test "an odd kilogram goes to the first paying field" {
  fields = [
    simple_field("East", "Hub", 1000, owner: "Ann", fuel_exempt: true),
    simple_field("West", "Hub", 1000, owner: "Bo"),
    simple_field("North", "Hub", 1000, owner: "Cy"),
    simple_field("South", "Shore", 1000, owner: "Di", fuel_exempt: true),
  ]
  period = simple_period(3899, fields, [compressor("Hub", "Shore", 101)])
  expect statement(period, allocate(period)) == """
    Owner         sales
    Ann           1,000
      East / E1   1,000
    Bo              949
      West / W1     949
    Cy              950
      North / N1    950
    Di            1,000
      South / S1  1,000

    Field  produced  fuel  sales
    East      1,000     0  1,000
      E1      1,000     0  1,000
    West      1,000    51    949
      W1      1,000    51    949
    North     1,000    50    950
      N1      1,000    50    950
    South     1,000     0  1,000
      S1      1,000     0  1,000

    Junction     in  fuel    out
    Shore     3,899     0  3,899
    Hub       3,000   101  2,899

    Measurement             measured  uncertainty  allocated  change
    East (field meters)        1,000           10      1,000       0
    East / E1 (well test)      1,000          100      1,000       0
    West (field meters)        1,000           10      1,000       0
    West / W1 (well test)      1,000          100      1,000       0
    North (field meters)       1,000           10      1,000       0
    North / N1 (well test)     1,000          100      1,000       0
    South (field meters)       1,000           10      1,000       0
    South / S1 (well test)     1,000          100      1,000       0

    """
}

// The fuel is 95 kg of gas and 5 kg of oil, and West has no oil.
test "an exempt field pays for a component of the fuel that no paying field has" {
  var fields = [
    simple_field("East", "Hub", 1000, owner: "Ann", fuel_exempt: true),
    simple_field("West", "Hub", 1000, owner: "Bo"),
  ]
  fields[0].meters[0].composition = by_mass([("gas", 90), ("oil", 10)])
  var period = simple_period(1805, fields, [compressor("Hub", "Shore", 100)])
  period.terminal.products.push(liquids(95))
  expect allocate(period).fields.map((_, field) => json.encode(field.total.fuel))
    == [`{"Hub":{"oil":5}}`, `{"Hub":{"gas":95}}`]
}

// What each well produced, and then its field.
fn produced(allocation: Allocation) -> List<Masses> {
  allocation.fields.values()
    .flat_map(field => field.wells.values() + [field.total])
    .map(share => share.produced)
}

// Allocates a period with and without some exemptions, and audits the result.
fn expect_only_payers_change(plain: Period, seed: u64, opening: [Holding]? = none) {
  period = with_exemptions(plain, seed)
  before = allocate(plain, opening) catch refusal {
    expect verdict(period, opening) == refusal.message()
    return
  }

  after = allocate(period, opening)
  audit(period, after, opening else [])
  expect produced(after) == produced(before)
  expect after.junctions == before.junctions
  expect after.adjustments == before.adjustments and after.left_out == before.left_out
}

test "exemptions change only who pays, whatever the readings" (seed: u64, exempt_seed: u64) {
  expect_only_payers_change(mixed_period(seed), exempt_seed)
  expect_only_payers_change(random_period(seed), exempt_seed)
}

test "exemptions change only who pays, whatever the stock" (
  seed: u64,
  stock_seed: u64,
  exempt_seed: u64,
) {
  var period = random_period(seed)
  opening = add_wild_stock(edit period, stock_seed)
  expect_only_payers_change(trim_products(period, opening), exempt_seed, opening)
}

// Without these, the audit would meet only one side of the rule. A wild period's fuel has nothing
// to do with its readings, so its paying fields seldom cover every component.
test "many random periods have an exempt field that's let off, and many have one that pays" {
  var let_off = 0, charged = 0
  for seed in 0..300 {
    for plain in [mixed_period(u64(seed)), random_period(u64(seed))] {
      period = with_exemptions(plain, u64(seed + 1000))
      before = allocate(plain) catch _ { continue }
      after = allocate(period)
      owing = period.fields.filter(field => field.fuel_exempt and pays_fuel(before, field))
      if owing.any(field => not pays_fuel(after, field)) { let_off += 1 }
      if owing.any(field => pays_fuel(after, field)) { charged += 1 }
    }
  }

  expect let_off > 30 and charged > 30
}

fn pays_fuel(allocation: Allocation, field: Field) -> Bool {
  not entry(allocation.fields, field.name).total.fuel.is_empty()
}

test "if every field is exempt, they pay as if none were" (seed: u64) {
  plain = mixed_period(seed)
  var period = copy plain
  for edit field in period.fields { field.fuel_exempt = true }
  expect allocate(period) == allocate(plain)
}
