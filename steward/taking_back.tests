import /src/samples { key, order }

test "a report that's taken back leaves all as if it had never been made" {
  var mistaken = fleet(50), exact = fleet(50)
  mistake = event("ana", each(EntryKind.all), "x", 0)
  _ = mistaken.report(mistake)
  for id in ["c", "a", "b"] {
    mistaken.lose(id, 10)
    exact.lose(id, 10)
  }

  expect not mistaken.take_back_report("ana", key(mistake.kind, "x"))
  expect mistaken.save() == exact.save()
}

test "taking back a report that's refused gives the first reason, and changes nothing" {
  var steward = fleet(50)
  expect steward.offer(order("a"), ana) == :approved
  _ = steward.report(event("ana", :pickup, "a", 1))
  _ = steward.report(event("ana", :handover, "a", 0))
  _ = steward.report(event("ana", :deposit, "n", 0))
  _ = steward.report(event("beto", :pickup, "a", 5))

  // A debt that's been repaid is still on the list.
  _ = steward.repay("r", Repayment { courier: "beto", amount: each(1, 5), way: :by_transfer })
  before = steward
  expect steward.take_back_report("carla", key(:deposit, "n")) fails :unknown_courier
  expect steward.take_back_report("beto", key(:deposit, "n")) fails :no_such_report
  expect steward.take_back_report("ana", key(:change, "n")) fails :no_such_report
  expect steward.take_back_report("ana", key(:pickup, "a")) fails :not_zero
  expect steward.take_back_report("ana", key(:handover, "a")) fails :would_lose_debt
  expect steward == before
}

test "taking back a notice, or another courier's stop, withdraws no order with its id" {
  var steward = fleet(50)
  expect steward.offer(order("a"), ana) == :approved
  stray = each(
    event("ana", :deposit, "a", 0),
    event("ana", :change, "a", 0),
    event("beto", :pickup, "a", 0),
  )
  before = steward
  _ = steward.report(stray)
  expect not steward.take_back_report(stray.courier, key(stray.kind, "a"))
  expect steward == before
}

test "taking back a report that came before its offer withdraws the order, even off shift" {
  var steward = fleet(50)
  early = event("ana", each(:pickup, :handover), "a", 0)
  _ = steward.report(early)
  expect steward.offer(order("a"), ana) == :approved
  steward.set_shift("ana", false)
  expect steward.take_back_report("ana", key(early.kind, "a"))
  expect steward.route("ana") == "" and steward.offer(order("a"), beto) == :approved
}

// ---- The owner's worked cases ----

test "a payment that was reported against the wrong order is taken back" {
  var steward = owners_fleet()
  expect steward.offer(b, ana) == :approved and steward.offer(d, ana) == :approved
  expect steward.report(event("ana", :pickup, "b", 5_000)) == :counted
  expect steward.take_back_report("ana", key(:pickup, "b")) fails :not_zero
  expect steward.correct(correction(:pickup, "b", 5_000, 0)) == :counted
  expect steward.take_back_report("ana", key(:pickup, "b"))
  expect steward.standing("ana").cash == 100_000
  expect steward.standing("ana").stops == [d.pickup(), d.handover()]
  expect steward.take_back_report("ana", key(:pickup, "b")) fails :no_such_report

  expect steward.offer(b, ana) == :approved
  expect steward.report(event("ana", :pickup, "d", 5_000)) == :counted
  expect steward.offer(e, ana) == :unsafe(Breach { stop: 3, kind: :short, by: 75_000 })
  expect steward.report(event("ana", :pickup, "b", 90_000)) == :counted
  expect steward.standing("ana").cash == 5_000
}

test "a notice that was taken back counts for the right courier, even across a restart" {
  var steward = owners_fleet()
  expect steward.report(event("ana", :deposit, "n1", 50_000)) == :counted
  expect steward.correct(correction(:deposit, "n1", 50_000, 0)) == :counted
  expect not steward.take_back_report("ana", key(:deposit, "n1"))

  steward = Steward.load(steward.save())
  expect steward.report(event("beto", :deposit, "n1", 50_000)) == :counted
  expect steward.report(event("ana", :deposit, "n1", 50_000)) fails :conflict
  expect steward.standing("ana").cash == 100_000 and steward.standing("beto").cash == 50_000
}

fn beto_started_c() -> Steward {
  var steward = owners_fleet()
  expect steward.offer(c, beto) == :approved
  expect steward.report(event("beto", :pickup, "c", 0)) == :counted
  steward
}

test "taking back a stop frees its order, and leaves the report of its other stop" {
  var steward = beto_started_c()
  expect steward.take_back_report("beto", key(:pickup, "c"))
  expect steward.offer(c, ana) == :approved
  expect steward.report(event("ana", :pickup, "c", 40_000)) == :counted
  expect steward.report(event("ana", :handover, "c", 0)) == :counted
  expect steward.take_back_report("ana", key(:handover, "c"))
  expect steward.standing("ana").cash == 60_000 and steward.standing("ana").stops == []

  expect steward.offer(c, ana) == :approved
  expect steward.standing("ana").stops == [c.handover()]
  expect steward.standing("ana").projected == [105_000] and steward.debts("ana") == []
}

test "a report that another courier's debt rests on stays until its order is canceled" {
  var steward = beto_started_c()
  debts = [Debt { order: "c", amount: 40_000 }]
  expect steward.report(event("ana", :pickup, "c", 40_000)) == :unplanned
  expect steward.debts("ana") == debts
  expect steward.take_back_report("beto", key(:pickup, "c")) fails :would_lose_debt
  expect steward.standing("beto").stops == [c.handover()]

  steward.cancel("c")
  expect not steward.take_back_report("beto", key(:pickup, "c"))
  expect steward.debts("ana") == debts and steward.offer(c, ana) == :canceled
}

test "a pickup that's taken back and reported afresh is repaid last, even across a restart" {
  var steward = owners_fleet()
  expect steward.report(event("ana", :pickup, "c", 40_000)) == :unplanned
  expect steward.report(event("ana", :pickup, "d", 5_000)) == :unplanned
  steward.cancel("c")
  steward.cancel("d")
  expect steward.correct(correction(:pickup, "c", 40_000, 0)) == :counted
  expect not steward.take_back_report("ana", key(:pickup, "c"))
  expect steward.report(event("ana", :pickup, "c", 40_000)) == :unplanned

  steward = Steward.load(steward.save())
  expect steward.repay("r1", to_ana(6_000, :by_transfer)) == :counted
  expect steward.debts("ana") == [debt_for(d, repaid: 5_000), debt_for(c, repaid: 1_000)]
  expect steward.standing("ana").cash == 55_000
}

test "what was paid for an order that taking back withdrew is owed once another starts it" {
  var steward = owners_fleet()
  ana_buys(edit steward, c)
  expect steward.report(event("ana", :handover, "c", 45_000)) == :counted
  expect steward.correct(correction(:handover, "c", 45_000, 0)) == :counted
  expect steward.take_back_report("ana", key(:handover, "c"))
  expect steward.standing("ana").cash == 60_000 and steward.standing("ana").stops == []

  expect steward.offer(c, beto) == :approved and steward.debts("ana") == []
  expect steward.report(event("beto", :handover, "c", 45_000)) == :counted
  expect steward.debts("ana") == [debt_for(c)]
  expect steward.standing("beto").cash == 145_000 and steward.standing("beto").stops == [c.pickup()]
}
