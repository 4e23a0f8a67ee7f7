import ./allocation { allocate }
import ./noisy_periods { mixed_period }
import ./period { Fuel, Junction, Product, max_kg }
import ./samples { by_mass, east_and_west, holding, liquids, open_well, shut_in_field }
import ./samples { simple_field, simple_period, verdict, with_stock }
import ./statement { statement }

fn refusal(holdings: [Holding]) -> Text { verdict(with_stock(east_and_west(0, 0, 0), 0), holdings) }

test "the opening stock is looked up by name, in whatever order it came" {
  holdings = [holding("West", 5, "oil"), holding("East", 300), holding("West", 400)]
  period = with_stock(east_and_west(0, 0, 0), 0)
  opening = Opening(period, holdings)
  expect opening.kg("West", "W1", "gas") == 400 and opening.kg("West", "W1", "oil") == 5
  expect opening.kg("East", "E1", "oil") == 0
  expect opening.total_kg("gas") == 700 and opening.total_kg("H2S") == 0
}

test "an opening entry's names have to be the period's, even if it holds nothing" {
  kg = each(0, 100)
  expect refusal([holding("North", kg)])
    == `opening stock, field "North", well "N1", component "gas": the period has no such field`
  expect refusal([Holding { ..holding("East", kg), well: "W1" }])
    == `opening stock, field "East", well "W1", component "gas": the period has no such well`
  expect refusal([holding("East", kg, "tar")])
    == `opening stock, field "East", well "E1", component "tar": the period has no such component`
}

test "an opening entry can't be repeated" {
  expect refusal([holding("East", each(0, 5)), holding("West", 5), holding("East", 5)])
    == `opening stock, field "East", well "E1", component "gas": the entry is repeated`
}

test "the opening stock is limited to a billion tonnes" {
  expect refusal([holding("East", max_kg - 1), holding("West", 1, "oil")]) == "accepted"
  expect refusal([holding("East", each(max_kg, 1 << 56)), holding("West", 1, "oil")])
    == "opening stock: the masses add up to more than a billion tonnes"
}

test "a stock reading and an opening stock have to come together" {
  period = east_and_west(2000, 1000, 1000)
  expect verdict(with_stock(period, 0))
    == "terminal \"Shore\": it has a `stock` reading, but no opening stock was given"
  expect verdict(period, [])
    == "terminal \"Shore\": an opening stock was given, but it has no `stock` reading"
}

test "gas that stays in the line is paid to its own field when it lands, though that's shut in" {
  today = allocate(with_stock(east_and_west(1600, 1000, 1000), 400), [])
  carried = today.closing_stock else panic("the period has stock")
  expect carried == [holding("East", 200), holding("West", 200)]

  tomorrow = allocate(with_stock(east_and_west(1300, 1000, 0), 100), carried)
  expect tomorrow.owners.map((_, owner) => owner.products.values()) == [[1100], [200]]
  expect tomorrow.closing_stock == [holding("East", 100)]
}

test "the closing stock is in the period's order, with no zeros" {
  opening = [
    holding("West", 4, "oil"),
    holding("West", 3),
    holding("East", 0, "oil"),
    holding("East", 2, "H2S"),
    holding("East", 1),
  ]
  expect allocate(with_stock(east_and_west(0, 0, 0), 0), opening).closing_stock
    == [opening[4], opening[3], opening[1], opening[0]]
}

test "stock that's a little short all lands, and is divided by what each product shows" {
  fields = [simple_field("A", "Shore", 11_995_000), shut_in_field("B")]
  var period = with_stock(simple_period(10_000_000, fields), 0)
  period.terminal.products[0].composition = by_mass([("gas", 99.95992), ("oil", 0.04008)])
  composition = by_mass([("gas", 99.9499), ("oil", 0.0501)])
  period.terminal.products.push(Product { name: "export", kg: 2_000_000, composition })
  expect statement(period, allocate(period, [holding("B", 5000, "oil")])) == """
    Owner         sales     export
    A Co      9,996,000  1,999,000
      A / A1  9,996,000  1,999,000
    B Co          4,000      1,000
      B / B1      4,000      1,000

    Field    produced  fuel      sales     export  opening  closing
    A      11,995,000     0  9,996,000  1,999,000        0        0
      A1   11,995,000     0  9,996,000  1,999,000        0        0
    B               0     0      4,000      1,000    5,000        0
      B1            0     0      4,000      1,000    5,000        0

    Junction          in  fuel         out  opening  closing
    Shore     11,995,000     0  12,000,000    5,000        0

    Measurement           measured  uncertainty   allocated  change
    A (field meters)    11,995,000      119,950  11,995,000       0
    A / A1 (well test)  11,995,000    1,199,500  11,995,000       0
    Shore (line stock)           0            0           0       0

    Left out of "sales": 8 kg of "oil"
    Left out of "export": 2 kg of "oil"

    """
}

// East supplies 10,000 kg of gas, and the sales show 5 kg of oil.
fn wet_sales() -> Period {
  var period = with_stock(east_and_west(10_000, 10_000, 0), 0)
  period.terminal.products[0].composition = by_mass([("gas", 99.95), ("oil", 0.05)])
  period
}

test "a trace lands from a stock that covers it, and only what that lacks is left out" {
  covered = allocate(wet_sales(), [holding("West", 5, "oil")])
  expect covered.left_out.is_empty() and covered.closing_stock == []
  short = allocate(wet_sales(), [holding("West", 4, "oil")])
  expect short.left_out.map(line => line.kg) == [1] and short.closing_stock == []
  expect short.owners.map((_, owner) => owner.products.values()) == [[9996], [4]]
}

test "a product that's all stock has nothing to make up a shortfall" {
  var period = wet_sales()
  period.terminal.products.push(liquids(100))
  expect verdict(period, [holding("West", 105, "oil")]) == "accepted"
  expect verdict(period, [holding("West", 104, "oil")])
    == `terminal "Shore": 105 kg of "oil" was measured here, but no field upstream supplied any, `
      + "and the 104 kg in the opening stock doesn't cover the products"

  // With only 3 kg, it gets the odd kilogram, and the sales are short.
  period.terminal.products[1].kg = 3
  expect allocate(period, [holding("West", 7, "oil")]).left_out.map(line => line.product)
    == ["sales"]
}

test "a tied kilogram of short stock goes to the first product" {
  var period = wet_sales()
  period.terminal.products.push(Product { ..period.terminal.products[0], name: "export" })
  expect allocate(period, [holding("West", 7, "oil")]).left_out.map(line => line.kg) == [1, 2]
}

test "a shortfall counts together with the product's other traces" {
  var period = wet_sales()
  period.terminal.products[0].composition = by_mass([("gas", 98.94), ("oil", 1), ("H2S", 0.06)])
  expect allocate(period, [holding("West", 96, "oil")]).left_out.map(line => line.kg) == [4, 6]
  expect verdict(period, [holding("West", 95, "oil")]).contains("doesn't cover the products")
}

// The sales show 100 kg of oil and 6 kg of H2S, and the fuel shows 1 kg of oil. A supplies only
// gas.
fn wet_sales_and_fuel() -> Period {
  fuel = Fuel { kg: 500, composition: by_mass([("gas", 99.8), ("oil", 0.2)]) }
  var fields = [simple_field("A", "Hub", 10_404), shut_in_field("B")]
  fields[0].wells = [open_well("A1", 10_400)]
  var period = simple_period(10_000, fields, [Junction { name: "Hub", flows_to: "Shore", fuel }])
  period.terminal.products[0].composition = by_mass([("gas", 98.94), ("oil", 1), ("H2S", 0.06)])
  with_stock(period, 0)
}

test "stock makes up none of a trace in fuel, which is reported after the products' shortfalls" {
  period = wet_sales_and_fuel()
  expect statement(period, allocate(period, [holding("B", 96, "oil")])) == """
    Owner     sales
    A Co      9,904
      A / A1  9,904
    B Co         96
      B / B1     96

    Field  produced  fuel  sales  opening  closing
    A        10,404   500  9,904        0        0
      A1     10,404   500  9,904        0        0
    B             0     0     96       96        0
      B1          0     0     96       96        0

    Junction      in  fuel     out  opening  closing
    Shore      9,904     0  10,000       96        0
    Hub       10,404   500   9,904        0        0

    Measurement         measured  uncertainty  allocated  change
    A (field meters)      10,404          104     10,404       0
    A / A1 (well test)    10,400        1,040     10,404       4
    Shore (line stock)         0            0          0       0

    Left out of "sales": 4 kg of "oil"
    Left out of "sales": 6 kg of "H2S"
    Left out of the fuel at "Hub": 1 kg of "oil"

    """
  expect verdict(period, [holding("B", 95, "oil")])
    == `terminal "Shore": 100 kg of "oil" was measured here, but no field upstream supplied any, `
      + "and the 95 kg in the opening stock doesn't cover the products"
}

test "a shortfall can't scale another component past its stock" {
  var period = wet_sales()
  period.terminal.products[0].composition = by_mass([("gas", 49), ("oil", 49), ("H2S", 2)])
  short = holding("West", 190, "H2S")
  expect verdict(period, [holding("West", 4905, "oil"), short]) == "accepted"
  expect verdict(period, [holding("West", 4904, "oil"), short]).contains(`4,905 kg of "oil"`)
}

test "leaving out a trace can't scale a component up past the stock that there is" {
  var period = wet_sales()
  period.terminal.products[0].composition = by_mass([("gas", 49.98), ("oil", 50), ("H2S", 0.02)])
  expect verdict(period, [holding("West", 5001, "oil")]) == "accepted"
  expect verdict(period, [holding("West", 5000, "oil")]).contains(`5,001 kg of "oil"`)
}

test "an empty line that stays empty changes nobody's share" (seed: u64) {
  period = mixed_period(seed)
  expect allocate(with_stock(period, 0), []).owners == allocate(period).owners
}
