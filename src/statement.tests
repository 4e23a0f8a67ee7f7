// The statements of periods with stock, as the owner worked them out.
import ./allocation { allocate }
import ./period { Field, Fuel, Junction, Meter, Product }
import ./samples { by_mass, closed_well, holding, liquids, open_well, pure, shut_in_field }
import ./samples { simple_field, simple_period, with_stock }
import ./stock { Holding }

test "the line is drawn down with every field shut in" {
  var period = with_stock(
    simple_period(160, [shut_in_field("East", "Ann"), shut_in_field("West", "Bo")]),
    650,
    2,
  )
  period.fields[0].wells.push(closed_well("E2"))
  period.fields[1].owners = Map.of_pairs([("Ann", 25), ("Bo", 75)])
  vent = Product { name: "vent", kg: 40, composition: pure("gas"), saleable: false }
  period.terminal.products += [vent, liquids(100)]
  opening = [
    holding("West", 200, "oil"),
    holding("East", 300),
    Holding { ..holding("East", 100), well: "E2" },
    holding("West", 400),
  ]
  expect statement(period, allocate(period, opening)) == """
    Owner        sales  liquids
    Ann            100       25
      East / E1     60        0
      East / E2     20        0
      West / W1     20       25
    Bo              60       75
      West / W1     60       75

    Field  produced  fuel  sales  vent  liquids  opening  closing
    East          0     0     80    20        0      400      300
      E1          0     0     60    15        0      300      225
      E2          0     0     20     5        0      100       75
    West          0     0     80    20      100      600      400
      W1          0     0     80    20      100      600      400

    Junction  in  fuel  out  opening  closing
    Shore      0     0  300    1,000      700

    Measurement         measured  uncertainty  allocated  change
    Shore (line stock)       650           13        700      50  suspect

    """
}

test "the stock reading shares the discrepancy, and the opening stock pays no fuel" {
  var period = simple_period(
    1840,
    [
      simple_field("East", "Shore", 1000, owner: "Ann"),
      simple_field("West", "Shore", 1000, owner: "Bo"),
    ],
    [Junction { name: "Booster", flows_to: "Shore", fuel: Fuel { kg: 30 } }],
  )
  period = with_stock(period, 1000, 2)
  period.fields[0].flows_to = "Booster"
  period.fields[1].meters[0].uncertainty_percent = 2
  expect statement(period, allocate(period, [holding("East", 760), holding("West", 200)])) == """
    Owner        sales
    Ann          1,200
      East / E1  1,200
    Bo             640
      West / W1    640

    Field  produced  fuel  sales  opening  closing
    East        990    30  1,200      760      520
      E1        990    30  1,200      760      520
    West        960     0    640      200      520
      W1        960     0    640      200      520

    Junction     in  fuel    out  opening  closing
    Shore     1,920     0  1,840      960    1,040
    Booster     990    30    960        0        0

    Measurement            measured  uncertainty  allocated  change
    East (field meters)       1,000           10        990     -10
    East / E1 (well test)     1,000          100        990     -10
    West (field meters)       1,000           20        960     -40  suspect
    West / W1 (well test)     1,000          100        960     -40
    Shore (line stock)        1,000           20      1,040      40  suspect

    """
}

test "a large stock with no analysis is partly like the opening stock" {
  var period = with_stock(
    simple_period(360, [
      simple_field("East", "Shore", 1000, owner: "Ann"),
      simple_field("West", "Shore", 0, owner: "Bo"),
    ]),
    1400,
    2,
  )
  period.terminal.products.push(liquids(240))
  period.fields[0].meters[0].composition = by_mass([("gas", 90), ("oil", 10)])
  period.fields[0].wells = [open_well("E1", 750), open_well("E2", 250)]
  period.fields[1].wells = [closed_well("W1")]
  opening = [holding("East", 200), holding("West", 400), holding("West", 400, "oil")]
  expect statement(period, allocate(period, opening)) == """
    Owner        sales  liquids
    Ann            120        0
      East / E1    120        0
      East / E2      0        0
    Bo             240      240
      West / W1    240      240

    Field  produced  fuel  sales  liquids  opening  closing
    East      1,000     0    120        0      200    1,080
      E1        750     0    120        0      200      830
      E2        250     0      0        0        0      250
    West          0     0    240      240      800      320
      W1          0     0    240      240      800      320

    Junction     in  fuel  out  opening  closing
    Shore     1,000     0  600    1,000    1,400

    Measurement            measured  uncertainty  allocated  change
    East (field meters)       1,000           10      1,000       0
    East / E1 (well test)       750           75        750       0
    East / E2 (well test)       250           25        250       0
    West (field meters)           0            0          0       0
    Shore (line stock)        1,400           28      1,400       0

    """
}

test "a shut-in field's CO2 lands from its stock, and what it lacks of a trace is left out" {
  var period = simple_period(10_000, [
    simple_field("East", "Shore", 10_000, owner: "Ann"),
    shut_in_field("West", "Bo"),
  ])
  period.components[1].name = "CO2"
  period.terminal.products[0].composition = by_mass([("gas", 99.48), ("CO2", 0.5), ("H2S", 0.02)])
  period.terminal.stock = Meter { kg: 2000, uncertainty_percent: 1, composition: pure("gas") }
  opening = [
    holding("East", 1000),
    holding("West", 950),
    holding("West", 80, "CO2"),
    holding("West", 1, "H2S"),
  ]
  expect statement(period, allocate(period, opening)) == """
    Owner        sales
    Ann          8,999
      East / E1  8,999
    Bo           1,001
      West / W1  1,001

    Field  produced  fuel  sales  opening  closing
    East      9,999     0  8,999    1,000    2,000
      E1      9,999     0  8,999    1,000    2,000
    West          0     0  1,001    1,031       30
      W1          0     0  1,001    1,031       30

    Junction     in  fuel     out  opening  closing
    Shore     9,999     0  10,000    2,031    2,030

    Measurement            measured  uncertainty  allocated  change
    East (field meters)      10,000          100      9,999      -1
    East / E1 (well test)    10,000        1,000      9,999      -1
    Shore (line stock)        2,000           20      2,030      30  suspect

    Left out of "sales": 1 kg of "H2S"

    """
}
