import /src/samples { order }

test "what was paid for a canceled order is owed, whichever is reported first" {
  var steward = fleet(50)
  expect steward.offer(order("a", purchase: 30, collection: 40), ana) == :approved
  is_cancel_first = each(false, true)
  if is_cancel_first { steward.cancel("a") }
  expect steward.debts("ana") == []
  _ = steward.report(event("ana", :pickup, "a", 32))
  if not is_cancel_first { steward.cancel("a") }

  expect steward.debts("ana") == [Debt { order: "a", amount: 32 }] and steward.debts("beto") == []
  expect steward.standing("ana").cash == 18 and steward.route("ana") == ""
}

test "repeats don't add to a debt" {
  var steward = fleet(50)
  for _ in 0..2 {
    _ = steward.report(event("ana", :pickup, "a", 30))
    steward.cancel("a")
  }

  expect steward.debts("ana") == [Debt { order: "a", amount: 30 }]
}

test "an order that's canceled after its handover is still owed" {
  var steward = fleet(50)
  _ = steward.report(event("ana", :pickup, "a", 30))
  _ = steward.report(event("ana", :handover, "a", 40))
  expect steward.debts("ana") == []
  steward.cancel("a")
  expect steward.debts("ana") == [Debt { order: "a", amount: 30 }]
  expect steward.standing("ana").cash == 60
}

test "nothing is owed where nothing was fronted" {
  var steward = fleet(50)
  _ = steward.report(event("ana", :pickup, "a", 0))
  _ = steward.report(event("ana", :deposit, "a", 10))
  steward.cancel("a")
  expect steward.debts("ana") == []
}

test "two couriers who paid for the same canceled order are both owed" {
  var steward = fleet(50)
  expect steward.offer(order("a", purchase: 30), ana) == :approved
  steward.withdraw("ana", "a")
  expect steward.offer(order("a", purchase: 30), beto) == :approved
  expect steward.report(event("ana", :pickup, "a", 30)) == :unplanned
  expect steward.report(event("beto", :pickup, "a", 30)) == :counted
  steward.cancel("a")
  expect steward.debts(each("ana", "beto")) == [Debt { order: "a", amount: 30 }]
}

test "a purchase is owed once another courier has the order and has started it, in any order" {
  var steward = fleet(50)
  start = event("beto", each(:pickup, :handover), "a", 0)
  var steps: List<Text> = ["ana pays", "beto is given it", "beto starts"]
  while not steps.is_empty() {
    expect steward.debts("ana") == []
    match steps.remove(each(0..steps.size)) {
      "ana pays" => _ = steward.report(event("ana", :pickup, "a", 30))
      "beto starts" => _ = steward.report(start)
      else => expect steward.offer(order("a"), beto) == :approved
    }
  }

  expect steward.withdraw("beto", "a") fails :already_started
  expect steward.debts("ana") == [Debt { order: "a", amount: 30 }]
}

test "nothing is owed for an order that's free, or that its courier hasn't started" {
  var steward = fleet(50)
  _ = steward.report(event("ana", :pickup, "a", 30))
  expect steward.offer(order("a"), beto) == :approved
  _ = steward.report(event("beto", each(:deposit, :change), "a", 1))
  expect steward.debts("ana") == []

  steward.withdraw("beto", "a")
  _ = steward.report(event("beto", :pickup, "a", 20))
  expect steward.debts("ana") == [] and steward.debts("beto") == []

  expect steward.offer(order("a"), ana) == :approved
  expect steward.debts("ana") == [] and steward.debts("beto") == [Debt { order: "a", amount: 20 }]
}

test "debts of both kinds are listed in the order of their pickups" {
  var steward = fleet(50)
  for id in ["c", "a", "b"] { _ = steward.report(event("ana", :pickup, id, 10)) }
  steward.cancel("b")
  steward.cancel("c")
  expect steward.offer(order("a"), beto) == :approved
  _ = steward.report(event("beto", :pickup, "a", 0))
  expect steward.debts("ana").map(debt => debt.order) == ["c", "a", "b"]
}

// ---- The owner's worked cases ----

fn c_passed_to_beto() -> Steward {
  var steward = owners_fleet()
  expect steward.offer(c, ana) == :approved
  steward.withdraw("ana", "c")
  expect steward.offer(c, beto) == :approved
  steward
}

fn check_ana_is_owed_once(take steward: Steward) {
  expect steward.standing("ana").cash == 60_000
  expect steward.debts("ana") == [debt_for(c)] and steward.debts("beto") == []
  steward.cancel("c")
  expect steward.debts("ana") == [debt_for(c)] and steward.debts("beto") == [debt_for(c)]
}

test "what a courier paid is owed once another has the order and has started it" {
  var steward = c_passed_to_beto()
  for courier in each(["ana", "beto"], ["beto", "ana"]) {
    expect steward.debts("ana") == []
    receipt = steward.report(event(courier, :pickup, "c", 40_000))
    expect receipt == if courier == "ana" { :unplanned } else { :counted }
  }

  check_ana_is_owed_once(steward)
}

// A build from before such a purchase was owed wrote this, from Go, once both couriers had reported
// c's pickup. Never rewrite it.
const bought_twice: [u8] = embed "../tests/bought_twice.snapshot"

test "a snapshot from before such a debt was owed shows it" {
  check_ana_is_owed_once(Steward.load(bought_twice))
}

test "nothing is owed if the order goes back to the courier who paid" {
  var steward = c_passed_to_beto()
  expect steward.report(event("ana", :pickup, "c", 40_000)) == :unplanned
  expect steward.standing("ana").cash == 60_000 and steward.debts("ana") == []
  steward.withdraw("beto", "c")
  expect steward.offer(c, ana) == :approved
  expect steward.standing("ana").stops == [c.handover()]
  expect steward.report(event("ana", :handover, "c", 0)) == :counted
  expect steward.debts(each("ana", "beto")) == []
}
