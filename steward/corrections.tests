import /src/errands { Errand }
import /src/samples { block, order, pickup_of }

test "a correction leaves all as if the right amount had been reported, and counts once" {
  var mistyped = fleet(50), exact = fleet(50)
  wrong_kind = each(EntryKind.all)
  (recorded, right) = each((30, 3), (30, 300), (30, 0), (0, 30))
  for kind in EntryKind.all {
    _ = mistyped.report(event("ana", kind, "a", if kind == wrong_kind { recorded } else { 7 }))
    _ = exact.report(event("ana", kind, "a", if kind == wrong_kind { right } else { 7 }))
  }

  expect mistyped.correct(correction(wrong_kind, "a", recorded, right)) == :counted
  expect mistyped.save() == exact.save()
  expect mistyped.correct(correction(wrong_kind, "a", recorded, right)) == :repeated
  expect mistyped.save() == exact.save()
}

test "a correction that doesn't count gives the first reason, and changes nothing" {
  var steward = going_home(0, 30)
  expect steward.repay("r", to_ana(20, :by_transfer)) == :counted
  before = steward
  too_low = correction(:pickup, "lost", 30, 19)
  expect steward.correct(Correction { ..too_low, courier: "carla" }) fails :unknown_courier
  expect steward.correct(Correction { ..too_low, courier: "beto" }) fails :no_such_report
  expect steward.correct(correction(:pickup, "lost", each(29, 30), 30)) == :repeated
  expect steward.correct(Correction { ..too_low, recorded: 29 }) fails :conflict
  expect steward.correct(too_low) fails :already_repaid
  expect steward == before
}

test "a pickup can be corrected down to what was repaid for it, and no further" {
  var steward = going_home(12, 30)
  match each("by transfer", "from cash", "by settling") {
    "by transfer" => _ = steward.repay("r", to_ana(12, :by_transfer))
    "from cash" => _ = steward.repay("r", to_ana(12, :from_cash))
    else => _ = steward.settle("ana", "sat")
  }

  expect steward.correct(correction(:pickup, "lost", 30, each(0, 11))) fails :already_repaid
  expect steward.correct(correction(:pickup, "lost", 30, 12)) == :counted
  expect steward.debts("ana") == [Debt { order: "lost", amount: 12, repaid: 12 }]
  expect steward.repay("s", to_ana(1, :by_transfer)) fails :more_than_owed
  expect Steward.load(steward.save()) == steward

  expect steward.correct(correction(:pickup, "lost", 12, 13)) == :counted
  expect steward.repay("s", to_ana(1, :by_transfer)) == :counted
}

test "a repayment holds up no other report with its order's id" {
  var steward = going_home(0, 30)
  expect steward.repay("r", to_ana(30, :by_transfer)) == :counted
  kind = each(EntryKind.handover, :deposit, :change)
  _ = steward.report(event("ana", kind, "lost", 30))
  expect steward.correct(correction(kind, "lost", 30, 0)) == :counted
}

test "a debt that's corrected to zero isn't listed, and has its place if it's corrected back" {
  var steward = fleet(100)
  for id in ["c", "a", "b"] { steward.lose(id, 10) }
  expect steward.correct(correction(:pickup, "c", 10, 0)) == :counted
  expect steward.debts("ana").map(debt => debt.order) == ["a", "b"]
  steward = Steward.load(steward.save())
  expect steward.correct(correction(:pickup, "c", 0, 5)) == :counted
  expect steward.debts("ana").map(debt => "{debt.order} {debt.amount}") == ["c 5", "a 10", "b 10"]
}

test "an order is still started once its report is corrected to zero" {
  var steward = fleet(50)
  expect steward.offer(order("a", purchase: 30), ana) == :approved
  _ = steward.report(event("beto", :pickup, "a", 30))
  kind = each(EntryKind.pickup, :handover)
  _ = steward.report(event("ana", kind, "a", 30))
  route = steward.route("ana")
  expect steward.correct(correction(kind, "a", 30, 0)) == :counted
  expect steward.route("ana") == route
  expect steward.withdraw("ana", "a") fails :already_started
  expect steward.debts("beto") == [Debt { order: "a", amount: 30 }]
}

test "a notice that's sent again doesn't undo its correction" {
  var steward = fleet(100)
  _ = steward.report(event("ana", :deposit, "n", 500))
  expect steward.correct(correction(:deposit, "n", 500, 50)) == :counted
  expect steward.report(event("ana", :deposit, "n", 500)) fails :conflict
  expect steward.report(event("ana", :deposit, "n", 50)) == :repeated
  expect steward.standing("ana").cash == 50
}

test "correcting the opening cash leaves all as if the courier was enrolled with the right amount" {
  right = each(0, 300)
  var mistyped = fleet(50), exact = fleet(right)
  mistyped.lose("a", 30)
  exact.lose("a", 30)
  expect mistyped.correct_opening_cash("ana", 50, right) == :counted
  expect mistyped.save() == exact.save()
}

test "a correction of opening cash that doesn't count gives the first reason, and changes nothing" {
  var steward = going_home(50, 0)
  _ = steward.settle("ana", "2027-01-09")
  before = steward
  expect steward.correct_opening_cash("carla", 50, 50) fails :unknown_courier
  expect steward.correct_opening_cash("ana", each(49, 50), 50) == :repeated
  expect steward.correct_opening_cash("ana", 49, 5) fails :conflict
  expect steward.correct_opening_cash("ana", 50, 5) fails :already_settled
  expect steward == before
  expect steward.correct_opening_cash("beto", 50, 5) == :counted
}

// ---- The owner's worked cases ----

test "a mistyped deposit is corrected once, even across a restart" {
  var steward = owners_fleet()
  expect steward.report(event("ana", :deposit, "n1", 500_000)) == :counted
  expect steward.advise("ana", block(0)) == :go(errand_now(:collect_change, 450_000, true))
  expect steward.correct(correction(:deposit, "n1", 500_000, 50_000)) == :counted
  expect steward.standing("ana").cash == 50_000 and steward.advise("ana", block(0)) == :carry_on

  steward = Steward.load(steward.save())
  expect steward.correct(correction(:deposit, "n1", 500_000, 50_000)) == :repeated
  expect steward.correct(correction(:deposit, "n1", 500_000, 60_000)) fails :conflict
  expect steward.standing("ana").cash == 50_000 and steward.standing("beto").cash == 100_000
}

test "an old correction counts again if the amount has since been corrected back" {
  var steward = owners_fleet()
  expect steward.report(event("ana", :deposit, "n1", 50_000)) == :counted
  first = correction(:deposit, "n1", 50_000, 5_000)
  expect steward.correct(first) == :counted
  expect steward.correct(correction(:deposit, "n1", 5_000, 50_000)) == :counted
  expect steward.correct(first) == :counted
  expect steward.standing("ana").cash == 95_000
}

test "only a report that the courier has made can be corrected" {
  var steward = owners_fleet()
  expect steward.offer(c, ana) == :approved
  expect steward.report(event("ana", :deposit, "n1", 30_000)) == :counted
  for unmatched in [
    Correction { ..correction(:deposit, "n1", 30_000, 3_000), courier: "beto" },
    correction(:change, "n1", 30_000, 3_000),
    correction(:deposit, "n2", 30_000, 3_000),
    correction(:pickup, "c", 0, 0),
  ] {
    expect steward.correct(unmatched) fails :no_such_report
  }

  expect steward.standing("ana").cash == 70_000
  expect steward.standing("ana").stops == [c.pickup(), c.handover()]
  expect steward.report(event("ana", :deposit, "n2", 5_000)) == :counted
}

test "a corrected debt keeps its place" {
  var steward = owners_fleet()
  expect steward.offer(c, ana) == :approved and steward.offer(g, ana) == :approved
  expect steward.report(event("ana", :pickup, "c", 4_000)) == :counted
  expect steward.report(event("ana", :pickup, "g", 30_000)) == :counted
  steward.cancel("c")
  steward.cancel("g")

  expect steward.correct(correction(:pickup, "c", 4_000, 40_000)) == :counted
  expect steward.standing("ana").cash == 30_000
  expect steward.debts("ana") == [debt_for(c), debt_for(g)]
  expect steward.correct(correction(:pickup, "g", 30_000, 25_000)) == :counted
  expect steward.standing("ana").cash == 35_000
  expect steward.debts("ana") == [debt_for(c), Debt { order: "g", amount: 25_000 }]
}

test "a correction counts even if it takes the cash over the limit, and leaves the route" {
  var steward = ana_has_a()
  expect steward.offer(g, ana) == :approved
  expect steward.report(event("ana", :pickup, "a", 0)) == :counted
  expect steward.report(event("ana", :handover, "a", 14_000)) == :counted

  expect steward.correct(correction(:handover, "a", 14_000, 140_000)) == :counted
  standing = steward.standing("ana")
  expect standing.cash == 240_000 and standing.stops == [g.pickup(), g.handover()]
  expect standing.projected == [210_000, 210_000]
  expect steward.advise("ana", block(0))
    == :go(Errand { ..errand_now(:deposit, 160_000, true), next_stop: pickup_of("g") })

  expect steward.correct(correction(:handover, "a", 140_000, 80_000)) == :counted
  expect steward.standing("ana").cash == 180_000 and steward.advise("ana", block(0)) == :carry_on
}

test "a report that's corrected to zero has still been made" {
  var steward = owners_fleet()
  expect steward.report(event("ana", :change, "k1", 20_000)) == :counted
  expect steward.correct(correction(:change, "k1", 20_000, 0)) == :counted
  expect steward.standing("ana").cash == 100_000
  expect steward.report(event("beto", :change, "k1", each(0, 20_000))) fails :conflict
  expect steward.correct(correction(:change, "k1", 0, 25_000)) == :counted
  expect steward.standing("ana").cash == 125_000
}

test "correcting a report that's on a statement puts the difference on the next" {
  var steward = owners_fleet()
  expect steward.report(event("ana", :deposit, "n1", 600_000)) == :counted
  steward.set_shift("ana", false)
  expect steward.correct(correction(:deposit, "n1", 600_000, 60_000)) == :counted
  sat = Statement { name: "sat", opening_cash: 100_000, deposits: 60_000, closing_cash: 40_000 }
  expect steward.settle("ana", "sat") == :made(sat)

  expect steward.correct(correction(:deposit, "n1", 60_000, 6_000)) == :counted
  expect steward.report(event("ana", :deposit, "n2", 10_000)) == :counted
  sun = Statement { name: "sun", opening_cash: 40_000, deposits: -44_000, closing_cash: 84_000 }
  expect steward.settle("ana", "sun") == :made(sun)
  expect Steward.load(steward.save()).statements("ana") == [sat, sun]
}

test "a mistyped opening cash is corrected, until it's on a statement" {
  var steward = owners_fleet(1_000_000)
  expect steward.report(event("ana", :deposit, "n1", 30_000)) == :counted
  expect steward.correct_opening_cash("ana", 1_000_000, 100_000) == :counted
  expect steward.standing("ana").cash == 70_000
  expect steward.offer(order("large", purchase: 900_000), ana) is :unsafe(_)

  steward = Steward.load(steward.save())
  expect steward.correct_opening_cash("ana", 1_000_000, 100_000) == :repeated
  expect steward.correct_opening_cash("ana", 1_000_000, 90_000) fails :conflict
  steward.set_shift("ana", false)
  made = Statement {
    name: "2027-01-09",
    opening_cash: 100_000,
    deposits: 30_000,
    closing_cash: 70_000,
  }

  expect steward.settle("ana", "2027-01-09") == :made(made)
  expect steward.correct_opening_cash("ana", 100_000, 90_000) fails :already_settled

  expect steward.report(event("ana", :change, "k1", 10_000)) == :counted
  expect steward.settle("ana", "2027-01-09") == :repeated(made)
  expect steward.standing("ana").cash == 80_000 and steward.statements("ana") == [made]
}
