import ./samples { buy, sell }

test "a route may touch zero and the limit" {
  expect first_breach(30, [buy(30), sell(100)], 100) is none
}

test "one peso past either bound is a breach" {
  expect first_breach(29, [buy(30)], 100) == Breach { stop: 0, kind: :short, by: 1 }
  expect first_breach(1, [sell(100)], 100) == Breach { stop: 0, kind: :over_limit, by: 1 }
}

test "a breach in the middle counts, even if the route ends well" {
  expect first_breach(50, [buy(10), sell(90), buy(80)], 100)
    == Breach { stop: 1, kind: :over_limit, by: 30 }
}

test "change has to be in hand before the customer pays" {
  expect first_breach(63, [sell(37, change: 63)], 100) is none
  expect first_breach(60, [sell(37, change: 63)], 100) == Breach { stop: 0, kind: :short, by: 3 }
}

test "a first stop can bring a courier back within bounds" {
  expect first_breach(150, [buy(50)], 100) is none
  expect first_breach(-5, [sell(40)], 100) is none
}

test "a stop with no cash is held to the bounds too" {
  expect first_breach(101, [buy(0)], 100) == Breach { stop: 0, kind: :over_limit, by: 1 }
  expect first_breach(-1, [buy(0)], 100) == Breach { stop: 0, kind: :short, by: 1 }
}

expect first_breach(500, [], 100) is none

expect project(50, [buy(80), sell(37, change: 63)]) == [50, -30, 7]
expect project(max_balance, [sell(1)]) is none
