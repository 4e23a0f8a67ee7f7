import ./period { max_kg }
import ./samples { holding, simple_field, simple_period }

fn opened(holdings: [Holding]) -> Opening {
  fields = [simple_field("East", "Shore", 1000), simple_field("West", "Shore", 1000)]
  Opening(simple_period(2000, fields), holdings)
}

fn refusal(holdings: [Holding]) -> Text {
  _ = opened(holdings) catch problem { return problem.message() }
  "accepted"
}

test "the opening stock is looked up by name, in whatever order it came" {
  opening = opened([holding("West", 5, "oil"), holding("East", 300), holding("West", 400)])
  expect opening.kg("West", "W1", "gas") == 400 and opening.kg("West", "W1", "oil") == 5
  expect opening.kg("East", "E1", "oil") == 0
  expect opening.total_kg("gas") == 700 and opening.total_kg("H2S") == 0
}

test "an entry's names have to be the period's, even if it holds nothing" {
  kg = each(0, 100)
  expect refusal([holding("North", kg)])
    == `opening stock, field "North", well "N1", component "gas": the period has no such field`
  expect refusal([Holding { ..holding("East", kg), well: "W1" }])
    == `opening stock, field "East", well "W1", component "gas": the period has no such well`
  expect refusal([holding("East", kg, "tar")])
    == `opening stock, field "East", well "E1", component "tar": the period has no such component`
}

test "an entry can't be repeated" {
  expect refusal([holding("East", each(0, 5)), holding("West", 5), holding("East", 5)])
    == `opening stock, field "East", well "E1", component "gas": the entry is repeated`
}

test "the opening stock is limited to a billion tonnes" {
  expect refusal([holding("East", max_kg - 1), holding("West", 1, "oil")]) == "accepted"
  expect refusal([holding("East", each(max_kg, 1 << 56)), holding("West", 1, "oil")])
    == "opening stock: the masses add up to more than a billion tonnes"
}
