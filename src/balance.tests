import ./samples { day }

fn near(kg: F64, variance: F64) -> List<Estimate> { [Estimate { kg, variance }] }

// The nodes are Shore, Tee, North hub, Cedar, Alder and Birch.
test "a discrepancy is passed back through each junction, with the fuel added on the way" {
  readings = [[], [], [], near(1000, 5), near(1500, 1), near(500, 4)]
  expect work_backward(Network(day()), readings, [0, 0, 100, 0, 0, 0], 2800)
    == [2800, 2800, 1850, 950, 1490, 460]
}

test "a component goes only to the branch that supplied it" {
  readings = [near(10, 1), near(10, 1), [], near(10, 1), [], []]
  expect work_backward(Network(day()), readings, [0; 6], 25) == [25, 25, 0, 25, 0, 0]
}

test "nothing flows of a component that nobody supplied" {
  readings = List.filled(6, List<Estimate>())
  expect work_backward(Network(day()), readings, [0; 6], 0) == [0; 6]
}

// Cedar reads 1000 ± 20 kg, and Alder reads 1000 ± 10 kg and burns 30 kg.
fn arrived(opening: Kg, landed: Kg, reading: Estimate?) -> Kg? {
  readings = [[], [], [], near(1000, 400), near(1000, 100), []]
  find_arrived(Network(day()), readings, [0, 0, 30, 0, 0, 0], Line { opening, landed, reading })
}

test "the stock reading takes its part of the discrepancy by the square of its uncertainty" {
  expect arrived(960, 1840, Estimate { kg: 1000, variance: 400 }) == 1920
  expect arrived(960, 2020, Estimate { kg: 1000, variance: 400 }) == 2020
}

test "neither the closing stock nor what arrives goes below zero" {
  expect arrived(0, 3000, Estimate { kg: 100, variance: 10_000 }) == 3000
  expect arrived(5000, 100, Estimate { kg: 1000, variance: 1 }) == 0
}

// At the best fit Cedar has nothing, Alder has lost 500 kg, and the stock has gained as much.
test "once a vague field has reached zero, the stock and the surer fields share the rest" {
  expect arrived(1000, 0, Estimate { kg: 970, variance: 100 }) == 470
}

test "with a stock reading of zero, only opening stock that didn't land stays" {
  expect arrived(500, 300, none) == 0
  expect arrived(500, 800, none) == 300
}

test "a junction's meter counts for flows that are more than the products' limit" {
  readings = [[], near(1.6e12, 1e10), [], near(1e12, 1), near(0.5e12, 1), near(1e9, 1e16)]
  line = Line { opening: 0, landed: 1_000_000_000_000, reading: Estimate { kg: 1, variance: 1e30 } }
  kg = find_arrived(Network(day()), readings, [0; 6], line) else panic("it's within the limit")
  expect (kg - 1_600_000_000_000).abs() < 1_000_000
}
