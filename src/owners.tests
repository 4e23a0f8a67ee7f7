import ./allocation { allocate }
import ./period { FieldMeter }
import ./samples { by_mass, day, liquids, open_well, pure, simple_field, simple_period, two_fields }
import ./statement { statement }

test "an owner's share is added up over fields, and traced to each well" {
  owners = allocate(two_fields()).owners
  expect owners.map((name, owner) => "{name} {owner.products.values()}").join(", ")
    == "Ann [1130], Bo [720]"
  ann = owners.get("Ann") else panic("Ann is an owner")
  expect ann.wells
      .map(source => "{source.field} {source.well} {source.products.values()}")
      .join(", ")
    == "East E1 [890], East E2 [0], West W1 [240]"
}

test "owners get only the saleable products" {
  for _, owner in allocate(day()).owners {
    expect owner.products.keys() == ["sales gas", "liquids"]
  }
}

test "owners get their liquids from the well whose analysis shows them" {
  var field = simple_field("A", "Shore", 9000)
  field.meters.push(FieldMeter { kg: 1000, uncertainty_percent: 1, composition: pure("oil") })
  field.owners = Map.of_pairs([("Ann", 25), ("Bo", 75)])
  field.wells = [
    open_well("A1", 5000, 10, pure("gas")),
    open_well("A2", 5000, 10, by_mass([("gas", 80), ("oil", 20)])),
  ]
  var period = simple_period(9000, [field])
  period.terminal.products.push(liquids(1000))
  expect statement(period, allocate(period)) == """
    Owner     sales  liquids
    Ann       2,250      250
      A / A1  1,250        0
      A / A2  1,000      250
    Bo        6,750      750
      A / A1  3,750        0
      A / A2  3,000      750

    Field  produced  fuel  sales  liquids
    A        10,000     0  9,000    1,000
      A1      5,000     0  5,000        0
      A2      5,000     0  4,000    1,000

    Junction      in  fuel     out
    Shore     10,000     0  10,000

    Measurement         measured  uncertainty  allocated  change
    A (field meters)      10,000           91     10,000       0
    A / A1 (well test)     5,000          500      5,000       0
    A / A2 (well test)     5,000          500      5,000       0

    """
}
