const steps: PriceSteps = [
  Band { from: 0, step: 0.0001 },
  Band { from: 1, step: 0.01 },
  Band { from: 100, step: 0.25 },
]

fn both_ways(price: Price) -> (Price?, Price?) {
  (round_down(steps, price), round_up(steps, price))
}

test "a price is rounded by the step of its own band" {
  expect both_ways(0.66666667) == (0.6666, 0.6667)
  expect both_ways(33.333) == (33.33, 33.34)
  expect both_ways(100.01) == (100, 100.25)
}

test "rounding stops at a band's edge" {
  expect both_ways(0.99995) == (0.9999, 1)
  expect both_ways(1) == (1, 1)
  expect both_ways(99.999) == (99.99, 100)
}

test "there's no price below the first step, or past the largest amount" {
  expect both_ways(0.00009) == (none, 0.0001)
  expect both_ways(92233720368.54775807) == (92233720368.5, none)
}
