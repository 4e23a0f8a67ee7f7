import ./allocation { allocate }
import ./samples { day, two_fields }

test "an owner's share is added up over fields, and traced to each well" {
  owners = allocate(two_fields()).owners
  expect owners.map((name, owner) => "{name} {owner.products.values()}").join(", ")
    == "Ann [1130], Bo [720]"
  ann = owners.get("Ann") else panic("Ann is an owner")
  expect ann.wells
      .map(source => "{source.field} {source.well} {source.products.values()}")
      .join(", ")
    == "East E1 [890], East E2 [0], West W1 [240]"
}

test "owners get only the saleable products" {
  for _, owner in allocate(day()).owners {
    expect owner.products.keys() == ["sales gas", "liquids"]
  }
}
