const components: List<Component> = [
  Component { name: "methane", molar_mass: 16 },
  Component { name: "propane", molar_mass: 44 },
  Component { name: "heavy ends" },
]

fn by_mass(percents: Str) -> Composition {
  json.decode<Composition>("\{\"mass_percent\":{percents}}")
}

fn by_moles(percents: Str) -> Composition {
  json.decode<Composition>("\{\"mole_percent\":{percents}}")
}

test "a composition by mass is split as it's written" {
  expect by_mass(`{"heavy ends":25,"methane":75}`).split(1000, components) == [750, 0, 250]
}

test "a composition by moles gives more mass to heavier molecules" {
  half_and_half = by_moles(`{"methane":50,"propane":50,"heavy ends":0}`)
  expect half_and_half.fault(components) is none
  expect half_and_half.split(600, components) == [160, 440, 0]
}

test "the largest reading can be split by the heaviest molecules" {
  heavy = ["a", "b"].map(name => Component { name, molar_mass: 100_000 })
  expect by_moles(`{"a":100,"b":2}`).split(1_000_000_000_000, heavy)
    == [980_392_156_863, 19_607_843_137]
}

test "a total that's near 100 is scaled to 100" {
  expect by_mass(`{"methane":49,"propane":49}`).split(1000, components) == [500, 500, 0]
  expect by_mass(each(`{"methane":98}`, `{"methane":100,"propane":2}`)).fault(components) is none
}

test "a component that's zero or left out isn't shown" {
  lean = by_mass(`{"methane":100,"propane":0}`)
  expect components.map(component => lean.shows(component)) == [true, false, false]
}

test "an unsound composition says what's wrong with it" {
  expect by_mass(`{"metane":100}`).fault(components) == :unknown_component("metane")
  expect by_moles(`{"heavy ends":100}`).fault(components) == :no_molar_mass("heavy ends")
  expect by_mass(`{"methane":97.999999}`).fault(components) == :composition_total("97.999999")
  expect by_mass(`{"methane":100,"propane":2.1}`).fault(components) == :composition_total("102.1")
  expect by_mass(`{}`).fault(components) == :composition_total("0")
}
