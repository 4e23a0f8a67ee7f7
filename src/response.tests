fn near(kg: F64, variance: F64) -> Response { of(Estimate { kg, variance }) }

test "a junction's meter makes the streams behind it surer" {
  behind = metered(near(1000, 200), Estimate { kg: 1100, variance: 200 })
  expect share_out(2250, [behind, near(1000, 100)]) == [1150, 1100]
}

// The meter and the first field say 1000 ± 10 each, and the third reading is 1000 ± 20.
test "a metered junction yields less once its vague field has reached zero" {
  inflow = merge([near(1000, 100), near(1, 10_000)])
  behind = metered(inflow, Estimate { kg: 1000, variance: 100 })
  expect share_out(1550, [behind, near(1000, 400)]) == [950, 600]
}

test "a stream passes nothing on until its fuel is covered" {
  short = less_fuel(near(100, 100), 200)
  expect share_out(1400, [short, near(1000, 400)]) == [0, 1400]
  expect share_out(1450, [short, near(1000, 400)]) == [10, 1440]
}

test "a long run of meters that see only a trace doesn't overflow" {
  trace = Estimate { kg: 1e-30, variance: 1e-60 }
  var stream = merge([less_fuel(of(trace), 1000), less_fuel(of(trace), 2000)])
  for _ in 0..100 { stream = metered(merge([stream, near(1e12, 1e24)]), trace) }
  expect stream.all(ramp => ramp.threshold.is_finite())
  expect share_out(500, [stream, near(400, 1)]) == [0, 500]
}
