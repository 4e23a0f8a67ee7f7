import ./allocation { allocate }
import ./noisy_periods { mixed_period }
import ./period { max_kg }
import ./samples { east_and_west, holding, verdict, with_stock }

fn refusal(holdings: [Holding]) -> Text { verdict(with_stock(east_and_west(0, 0, 0), 0), holdings) }

test "the opening stock is looked up by name, in whatever order it came" {
  holdings = [holding("West", 5, "oil"), holding("East", 300), holding("West", 400)]
  period = with_stock(east_and_west(0, 0, 0), 0)
  opening = Opening(period, holdings)
  expect opening.kg("West", "W1", "gas") == 400 and opening.kg("West", "W1", "oil") == 5
  expect opening.kg("East", "E1", "oil") == 0
  expect opening.total_kg("gas") == 700 and opening.total_kg("H2S") == 0
}

test "an opening entry's names have to be the period's, even if it holds nothing" {
  kg = each(0, 100)
  expect refusal([holding("North", kg)])
    == `opening stock, field "North", well "N1", component "gas": the period has no such field`
  expect refusal([Holding { ..holding("East", kg), well: "W1" }])
    == `opening stock, field "East", well "W1", component "gas": the period has no such well`
  expect refusal([holding("East", kg, "tar")])
    == `opening stock, field "East", well "E1", component "tar": the period has no such component`
}

test "an opening entry can't be repeated" {
  expect refusal([holding("East", each(0, 5)), holding("West", 5), holding("East", 5)])
    == `opening stock, field "East", well "E1", component "gas": the entry is repeated`
}

test "the opening stock is limited to a billion tonnes" {
  expect refusal([holding("East", max_kg - 1), holding("West", 1, "oil")]) == "accepted"
  expect refusal([holding("East", each(max_kg, 1 << 56)), holding("West", 1, "oil")])
    == "opening stock: the masses add up to more than a billion tonnes"
}

test "a stock reading and an opening stock have to come together" {
  period = east_and_west(2000, 1000, 1000)
  expect verdict(with_stock(period, 0))
    == "terminal \"Shore\": it has a `stock` reading, but no opening stock was given"
  expect verdict(period, [])
    == "terminal \"Shore\": an opening stock was given, but it has no `stock` reading"
}

test "gas that stays in the line is paid to its own field when it lands, though that's shut in" {
  today = allocate(with_stock(east_and_west(1600, 1000, 1000), 400), [])
  carried = today.closing_stock else panic("the period has stock")
  expect carried == [holding("East", 200), holding("West", 200)]

  tomorrow = allocate(with_stock(east_and_west(1300, 1000, 0), 100), carried)
  expect tomorrow.owners.map((_, owner) => owner.products.values()) == [[1100], [200]]
  expect tomorrow.closing_stock == [holding("East", 100)]
}

test "the closing stock is in the period's order, with no zeros" {
  opening = [
    holding("West", 4, "oil"),
    holding("West", 3),
    holding("East", 0, "oil"),
    holding("East", 2, "H2S"),
    holding("East", 1),
  ]
  expect allocate(with_stock(east_and_west(0, 0, 0), 0), opening).closing_stock
    == [opening[4], opening[3], opening[1], opening[0]]
}

test "an empty line that stays empty changes nobody's share" (seed: u64) {
  period = mixed_period(seed)
  expect allocate(with_stock(period, 0), []).owners == allocate(period).owners
}
