import ./samples { bank, block, buy, describe, kiosk, sell, usual_terms }

fn provision(stops: [Stop]) -> (Int, Int) {
  found = provision_for(stops, usual_terms, usual_terms.limit)
  (found.cash, found.stops_covered)
}

test "a provision ends the route at the target where it can" {
  expect provision([]) == (50, 0)
  expect provision([buy(70), sell(30)]) == (90, 2)
}

test "a provision keeps what the stops need, though that misses the target" {
  expect provision([buy(70), sell(180)]) == (70, 2)
  expect provision([sell(100, change: 40)]) == (40, 1)
  expect provision([sell(100), buy(190)]) == (100, 2)
}

test "a provision that can't cover the route leans toward the stop that it misses" {
  expect provision([sell(120), sell(120)]) == (0, 1)
  expect provision([buy(120), buy(120)]) == (200, 1)
}

test "nothing covers a stop that's larger than the limit" {
  expect provision([each(buy(201), sell(201), sell(150, change: 51))]).1 == 0
}

// The courier is at block 0, with marks at 20 and 150, a target of 50 and a limit of 200.
fn advice(cash: Balance, stops: [Stop], points: [CashPoint] = [bank(5), kiosk(5)]) -> Text {
  given = advise(cash, stops, usual_terms, block(0), points) else panic("the amounts are small")
  describe(given)
}

test "a courier between the marks carries on, and one past them goes back to the target" {
  expect advice(each(20, 150), []) == "carry on"
  expect advice(151, []) == "can wait: deposit 101 at bank 5, position 0"
  expect advice(19, []) == "can wait: collect_change 31 at kiosk 5, position 0"
  expect advice(-10, []) == "urgent: collect_change 60 at kiosk 5, position 0"
}

test "with no stops, an errand is urgent from one peso past either bound" {
  expect advice(200, []) == "can wait: deposit 150 at bank 5, position 0"
  expect advice(201, []) == "urgent: deposit 151 at bank 5, position 0"
  expect advice(0, []) == "can wait: collect_change 50 at kiosk 5, position 0"
  expect advice(-1, []) == "urgent: collect_change 51 at kiosk 5, position 0"
}

test "an errand can wait if the next stop brings the courier back within bounds" {
  expect advice(240, [buy(60)]) == "can wait: deposit 130 at bank 5, position 1"
  expect advice(-10, [sell(20)]) == "can wait: collect_change 40 at kiosk 5, position 1"
}

test "a purchase saves a deposit, and a handover saves collecting change" {
  expect advice(240, [buy(100), sell(0)]) == "carry on"
  expect advice(0, [buy(0), sell(40)]) == "carry on"
}

test "an errand that can wait goes to the point nearest the last stop" {
  expect advice(100, [sell(80, at: 9)], [bank(0), kiosk(9), bank(11), bank(7)])
    == "can wait: deposit 130 at bank 11, position 1"
}

test "an urgent deposit is made where it's on the way" {
  stops = [sell(10, at: 4), sell(60, at: 8)]
  expect advice(180, stops, [bank(2), bank(20)]) == "urgent: deposit 180 at bank 2, position 0"
  expect advice(180, stops, [bank(-2), bank(6)]) == "urgent: deposit 190 at bank 6, position 1"
  expect advice(180, stops, [bank(6), bank(2)]) == "urgent: deposit 180 at bank 2, position 0"
}

test "a deposit leaves what a later purchase needs" {
  expect advice(180, [sell(60), buy(190), sell(180)]) == "urgent: deposit 50 at bank 5, position 0"
}

test "a deposit waits for the cash to come in, though that means turning back" {
  expect advice(10, [sell(150, at: 4), sell(150, at: 8)], [bank(2)])
    == "urgent: deposit 160 at bank 2, position 1"
}

test "a deposit leaves a courier over the limit only if their next stop costs more than it" {
  expect advice(500, [buy(200)]) == "urgent: deposit 300 at bank 5, position 0"
  expect advice(500, [buy(201)]) == "urgent: deposit 249 at bank 5, position 0"
  expect advice(500, [buy(201), buy(120)]) == "urgent: deposit 129 at bank 5, position 0"
  expect advice(500, [buy(201)], [kiosk(5)]) == "nowhere to deposit"
  expect advice(each(200, 249), [buy(250)]) == "stuck at 0"
  expect advice(500, [sell(1, change: 201)]) == "stuck at 0"
}

test "change is collected before the stop that needs it" {
  expect advice(30, [sell(40, change: 60)]) == "urgent: collect_change 30 at kiosk 5, position 0"
}

test "it says when no errand can help" {
  expect advice(180, [], [kiosk(1)]) == "nowhere to deposit"
  expect advice(0, [buy(10)], [bank(1)]) == "nowhere to collect_change"
  expect advice(0, [buy(0), sell(201)]) == "stuck at 1"
}
