// Periods in which two shares have the same remainder, so that the order decides who's rounded up.
import ./allocation { allocate }
import ./period { Well, WellTest }
import ./samples { by_mass, simple_field, simple_period, well_tested }
import ./statement { statement }

test "shares of 995.5 and 999.5 kg come to 996 and 999" {
  fields = [
    well_tested(simple_field("A", "Shore", 1000, 3)),
    well_tested(simple_field("B", "Shore", 1000, 1)),
  ]
  period = simple_period(1995, fields)
  expect statement(period, allocate(period)) == """
    Owner     sales
    A Co        996
      A / A1    996
    B Co        999
      B / B1    999

    Field  produced  fuel  sales
    A           996     0    996
      A1        996     0    996
    B           999     0    999
      B1        999     0    999

    Junction     in  fuel    out
    Shore     1,995     0  1,995

    Measurement         measured  uncertainty  allocated  change
    A (field meters)       1,000           30        996      -4
    A / A1 (well test)     1,000          100        996      -4
    B (field meters)       1,000           10        999      -1
    B / B1 (well test)     1,000          100        999      -1

    """
}

// The sales are 2,994.5 kg of gas, 2,000 of oil and 5.5 of H2S.
test "a tie between components doesn't make a trace too large" {
  var period = simple_period(5000, [simple_field("A", "Shore", 0)])
  period.terminal.products[0].composition = by_mass([("gas", 59.89), ("oil", 40), ("H2S", 0.11)])
  composition = by_mass([("gas", 60), ("oil", 40)])
  tested = WellTest { kg_per_hour: 500, uncertainty_percent: 1, composition }
  period.fields[0].meters = []
  period.fields[0].wells = [Well { name: "A1", hours_open: 10, test: tested }]
  expect statement(period, allocate(period)) == """
    Owner     sales
    A Co      5,000
      A / A1  5,000

    Field  produced  fuel  sales
    A         5,000     0  5,000
      A1      5,000     0  5,000

    Junction     in  fuel    out
    Shore     5,000     0  5,000

    Measurement         measured  uncertainty  allocated  change
    A / A1 (well test)     5,000           50      5,000       0

    Left out of "sales": 5 kg of "H2S"

    """
}
