import ./samples { day }

fn refusal(change: fn(edit Period)) -> Text {
  var period = day()
  change(edit period)
  _ = Network(period) catch problem { return problem.message() }
  "accepted"
}

test "nodes are numbered outward from shore" {
  nodes = Network(day()).nodes
  expect nodes.map(node => "{node.site.name()} to {node.downstream}").join(", ")
    == "Shore to 0, Tee to 0, North hub to 1, Cedar to 1, Alder to 2, Birch to 2"
  expect nodes[2].first_inlet == 4 and nodes[2].end_inlet == 6
}

test "the terminal, the junctions and the fields all have different names" {
  expect refusal(p => p.fields[1].name = "Alder") == `field "Alder": the name "Alder" is used twice`
  expect refusal(p => p.fields[1].name = "Tee") == `field "Tee": the name "Tee" is used twice`
  expect refusal(p => p.fields[1].name = "Shore") == `field "Shore": the name "Shore" is used twice`
}

test "a pipe leads to a junction or the terminal" {
  expect refusal(p => p.fields[1].flows_to = "Shore") == "accepted"
  to = each("Alder", "Nowhere")
  expect refusal(p => p.fields[1].flows_to = to)
    == "field \"Birch\": it flows to \"{to}\", which isn't a junction or the terminal"
}

test "a loop is refused" {
  expect refusal(p => p.junctions[0].flows_to = each("Tee", "North hub"))
    == `junction "Tee": its flow goes round a loop, and never reaches the terminal`
}

test "a branch that feeds a loop is refused, though the rest reaches shore" {
  expect refusal(p => {
    p.junctions.push(Junction { name: "Spur", flows_to: "Ring" })
    p.junctions.push(Junction { name: "Ring", flows_to: "Ring" })
    p.fields[0].flows_to = "Spur"
  }) == `junction "Spur": its flow goes round a loop, and never reaches the terminal`
}

test "a node's upstream is itself and all that flows into it" {
  network = Network(day())
  expect network.upstream_of(0) == [true; 6]
  expect network.upstream_of(2) == [false, false, true, false, true, true]
  expect network.upstream_of(3) == [false, false, false, true, false, false]
}

// The nodes are Shore, Tee, North hub, Cedar, Alder and Birch, and Cedar is listed last.
test "fields are ranked for ties by their distance from shore, and then as they're listed" {
  expect Network(day()).tie_ranks[3..] == [0, 1, 2]
}
