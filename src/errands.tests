import ./samples { buy, sell, usual_terms }

fn provision(stops: [Stop]) -> (Int, Int) {
  found = provision_for(stops, usual_terms)
  (found.cash, found.stops_covered)
}

test "a provision ends the route at the target where it can" {
  expect provision([]) == (50, 0)
  expect provision([buy(70), sell(30)]) == (90, 2)
}

test "a provision keeps what the stops need, though that misses the target" {
  expect provision([buy(70), sell(180)]) == (70, 2)
  expect provision([sell(100, change: 40)]) == (40, 1)
  expect provision([sell(100), buy(190)]) == (100, 2)
}

test "a provision that can't cover the route leans toward the stop that it misses" {
  expect provision([sell(120), sell(120)]) == (0, 1)
  expect provision([buy(120), buy(120)]) == (200, 1)
}

test "nothing covers a stop that's larger than the limit" {
  expect provision([each(buy(201), sell(201), sell(150, change: 51))]).1 == 0
}
