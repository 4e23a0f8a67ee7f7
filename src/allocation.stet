// The library's entry: `allocate` takes a period, and says by name who gets what.
import json { Json }
import ./account { Account }
import ./adjustment { Adjustment, adjustments }
import ./composition { Component }
import ./equity { divide_among_owners }
import ./ledger { Ledger, settle }
import ./mass { Kg }
import ./network { Network }
import ./period { Field, Period }

// Kilograms by component name. A component with none is left out.
pub type Masses = Map<Text, Kg>

// `junctions` starts with the terminal, whose outflow is its products.
pub data Allocation is Json {
  junctions: Map<Text, Balance>,
  fields: Map<Text, FieldShare>,
  owners: Map<Text, OwnerShare>,
  adjustments: List<Adjustment>,
}

// `inflows` is by the name of the junction or field that each came from.
pub data Balance is Json { inflows: Map<Text, Masses>, fuel: Masses, outflow: Masses }

pub data FieldShare { total: Share, wells: Map<Text, Share> }

// What a field or a well produced, and where that went. `fuel` is by compressor.
pub data Share is Json { produced: Masses, fuel: Map<Text, Masses>, products: Map<Text, Masses> }

// An owner's kilograms of each saleable product, in all and from each well of their fields.
pub data OwnerShare is Json { products: Map<Text, Kg>, wells: List<Source> }
pub data Source { field: Text, well: Text, products: Map<Text, Kg> }

pub fn total_kg(masses: Masses) -> Kg { masses.values().sum() }

pub fn Share.kg_of(self, product: Str) -> Kg {
  total_kg(@products.get(product) else panic("a share lists each of the terminal's products"))
}

// Fails with a Problem if the period makes no sense, or can't be allocated within the rules.
pub fn allocate(period: Period) -> Allocation {
  period.check()
  network = Network(period)
  ledgers = settle(network, period.components, period.terminal.products)
  books = Books { period, network, ledgers }

  var junctions = Map<Text, Balance>()
  for at, node in network.nodes {
    if node.site is not :field(_) { junctions[node.site.name()] = books.balance(at) }
  }

  var fields = Map<Text, FieldShare>(), owners = Map<Text, OwnerShare>()
  for f, field in period.fields {
    share = books.field_share(field, network.field_nodes[f])
    credit_owners(edit owners, field, share, period.saleable_products())
    fields[field.name] = share
  }

  Allocation { adjustments: adjustments(period, junctions, fields), junctions, fields, owners }
}

fn credit_owners(
  edit owners: Map<Text, OwnerShare>,
  field: Field,
  share: FieldShare,
  saleable: [Text],
) {
  tables = saleable.map(product => {
    wells: List<Kg> = share.wells.map((_, well) => well.kg_of(product))
    divide_among_owners(wells, field.owners.values())
  })

  for o, name in field.owners.keys() {
    edit owner = owners.get_or_insert_by(name, () => {
      OwnerShare { products: Map.of(saleable, product => (product, Kg(0))), wells: [] }
    })

    for w, well in field.wells {
      var source = Source { field: field.name, well: well.name, products: Map() }
      for j, product in saleable {
        source.products[product] = tables[j][w][o]
        owner.products.get_or_insert(product, 0) += tables[j][w][o]
      }

      owner.wells.push(source)
    }
  }
}

// The ledgers, with all that's needed to put names to their numbers.
type Books { period: read Period, network: read Network, ledgers: [Ledger] }

fn Books.name(self, at: Size) -> Str { @network.nodes[at].site.name() }

fn Books.masses(self, kg_in: fn(Ledger) -> Kg) -> Masses {
  var masses = Masses()
  for c, component in @period.components { record(edit masses, component, kg_in(@ledgers[c])) }
  masses
}

fn Books.balance(self, at: Size) -> Balance {
  node = @network.nodes[at]
  var inflows = Map<Text, Masses>()
  for inlet in node.first_inlet..node.end_inlet {
    inflows[@name(inlet)] = @masses(ledger => ledger.outflows[inlet])
  }

  Balance {
    inflows,
    fuel: @masses(ledger => ledger.fuel[at]),
    outflow: @masses(ledger => ledger.outflows[at]),
  }
}

fn Books.field_share(self, field: Field, at: Size) -> FieldShare {
  var wells = Map<Text, Share>()
  for w, well in field.wells { wells[well.name] = @share(ledger => ledger.wells[at][w]) }
  FieldShare { total: @share(ledger => ledger.accounts[at]), wells }
}

fn Books.share(self, account_in: fn(Ledger) -> Account) -> Share {
  products = @period.terminal.products
  var share = Share { produced: Map(), fuel: Map(), products: Map() }
  for product in products { share.products[product.name] = Map() }

  for c, component in @period.components {
    account = account_in(@ledgers[c])
    record(edit share.produced, component, account.produced)
    for j, kg in account.products {
      record(edit share.products.get_or_insert(products[j].name, Map()), component, kg)
    }

    for charge in account.fuel {
      if charge.kg == 0 { continue }
      record(edit share.fuel.get_or_insert(@name(charge.compressor), Map()), component, charge.kg)
    }
  }

  share
}

fn record(edit masses: Masses, component: Component, kg: Kg) {
  if kg > 0 { masses.get_or_insert(component.name, 0) += kg }
}
