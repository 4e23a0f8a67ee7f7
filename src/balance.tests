import ./samples { day }

fn near(kg: F64, variance: F64) -> List<Estimate> { [Estimate { kg, variance }] }

// The nodes are Shore, Tee, North hub, Cedar, Alder and Birch.
test "a discrepancy is passed back through each junction, with the fuel added on the way" {
  readings = [[], [], [], near(1000, 5), near(1500, 1), near(500, 4)]
  expect work_backward(Network(day()), readings, [0, 0, 100, 0, 0, 0], 2800)
    == [2800, 2800, 1850, 950, 1490, 460]
}

test "a component goes only to the branch that supplied it" {
  readings = [near(10, 1), near(10, 1), [], near(10, 1), [], []]
  expect work_backward(Network(day()), readings, [0; 6], 25) == [25, 25, 0, 25, 0, 0]
  expect work_backward(Network(day()), readings, [0, 0, 7, 0, 0, 0], 25) fails Unsupplied {
    at: 2,
    kg: 7,
  }
}

test "a component that nobody supplied can't have landed" {
  readings = List.filled(6, List<Estimate>())
  expect work_backward(Network(day()), readings, [0; 6], 0) == [0; 6]
  expect work_backward(Network(day()), readings, [0; 6], 1) fails Unsupplied { at: 0, kg: 1 }
}
