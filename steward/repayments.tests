import /src/samples { key, order }

test "a repayment pays the debts in order, and lowers the cash only if it comes from there" {
  var steward = fleet(100)
  for id in ["c", "a", "b"] { steward.lose(id, 10) }
  expect steward.repay("r1", to_ana(4, :by_transfer)) == :counted
  expect steward.standing("ana").cash == 70
  expect steward.repay("r2", to_ana(13, :from_cash)) == :counted
  expect steward.standing("ana").cash == 57
  expect steward.debts("ana").map(debt => "{debt.order} {debt.repaid}/{debt.amount}")
    == ["c 10/10", "a 7/10", "b 0/10"]
}

test "a repayment's id is used once, and not by a refusal or a notice" {
  var steward = fleet(100)
  steward.lose("a", 30)
  _ = steward.report(event("ana", each(:deposit, :change), "r", 1))
  expect steward.repay("r", to_ana(31, :by_transfer)) fails :more_than_owed
  repayment = to_ana(30, :by_transfer)
  expect steward.repay("r", repayment) == :counted

  before = steward
  expect steward.repay("r", repayment) == :repeated
  expect steward.repay("r", Repayment { ..repayment, amount: 29 }) fails :conflict
  expect steward.repay("r", Repayment { ..repayment, way: :from_cash }) fails :conflict
  expect steward.repay("r", Repayment { ..repayment, courier: "beto" }) fails :conflict
  expect steward.repay("r", Repayment { ..repayment, courier: "carla" }) fails :unknown_courier
  expect steward.repay("s", to_ana(1, :by_transfer)) fails :more_than_owed
  expect steward == before
}

test "a repayment from cash leaves enough for a stop that comes after one over the limit" {
  var steward = fleet(100)
  steward.lose("a", 50)
  expect steward.offer(order("b", collection: 100), ana) == :approved
  expect steward.offer(order("c", purchase: 120, collection: 1, change: 10), ana) == :approved
  steward.set_terms("ana", Terms { low: 0, target: 0, high: 0, limit: 10 })
  expect steward.repay("r", to_ana(21, :from_cash)) fails :needs_cash
  expect steward.repay("r", to_ana(20, :from_cash)) == :counted
}

test "a repayment can't come from cash that the courier has yet to collect" {
  var steward = fleet(60)
  steward.lose("a", 50)
  expect steward.offer(order("b", collection: 100), ana) == :approved
  _ = steward.report(event("ana", :pickup, "b", 0))
  expect steward.repay("r", to_ana(11, :from_cash)) fails :needs_cash
  expect steward.repay("r", to_ana(10, :from_cash)) == :counted
  _ = steward.report(event("ana", :deposit, "n", 5))
  expect steward.repay("s", to_ana(40, :by_transfer)) == :counted
}

test "only what stands repaid from cash for that order is reversed, even past the limit" {
  var steward = fleet(260)
  for id in ["a", "b"] { steward.lose(id, 20) }
  expect steward.repay("r", to_ana(5, :by_transfer)) == :counted
  expect steward.repay("s", to_ana(25, :from_cash)) == :counted
  expect steward.reverse_repayment("t", from_ana(each("a", "b", "c"), 16)) fails :more_than_repaid
  expect steward.reverse_repayment("t", from_ana("a", 15)) == :counted
  expect steward.standing("ana").cash == 210
  expect steward.debts("ana").map(debt => Int(debt.repaid)) == [5, 10]
  expect steward.correct(correction(:pickup, "a", 20, 4)) fails :already_repaid
}

test "a reversal's id is used once, and its repayment's id stays used" {
  var steward = fleet(100)
  steward.lose("a", 30)
  expect steward.repay("r", to_ana(30, :from_cash)) == :counted
  reversal = from_ana("a", 10)
  expect steward.reverse_repayment("r", reversal) == :counted

  before = steward
  expect steward.repay("r", to_ana(30, :from_cash)) == :repeated
  expect steward.reverse_repayment("r", reversal) == :repeated
  other = each(from_ana("a", 21), from_ana("b", 10), Reversal { ..reversal, courier: "beto" })
  expect steward.reverse_repayment("r", other) fails :conflict
  expect steward.reverse_repayment("r", Reversal {
    ..reversal,
    courier: "carla",
  }) fails :unknown_courier

  expect steward == before
}

test "a pickup that was repaid can be undone altogether, and the snapshot still loads" {
  var steward = going_home(30, 30)
  _ = steward.settle("ana", "2027-01-09")
  expect steward.reverse_repayment("t", from_ana("lost", 30)) == :counted
  expect steward.correct(correction(:pickup, "lost", 30, 0)) == :counted
  expect not steward.take_back_report("ana", key(:pickup, "lost"))

  steward = Steward.load(steward.save())
  expect steward.reverse_repayment("t", from_ana("lost", 30)) == :repeated
  expect steward.settle("ana", "2027-01-10") == :made(Statement {
    name: "2027-01-10",
    opening_cash: 0,
    pickups: -30,
    repaid_from_cash: -30,
    closing_cash: 60,
  })
}

// ---- The owner's worked cases ----

test "a repayment counts once, and for no more than is owed" {
  var steward = ana_lost_c()
  r1 = to_ana(15_000, :by_transfer)
  expect steward.repay("r1", r1) == :counted
  expect steward.standing("ana").cash == 60_000
    and steward.debts("ana") == [debt_for(c, repaid: 15_000)]
  expect steward.repay("r1", r1) == :repeated
  expect steward.repay("r1", to_ana(16_000, :by_transfer)) fails :conflict
  expect steward.repay("r1", to_ana(15_000, :from_cash)) fails :conflict
  expect steward.repay("r1", Repayment { ..r1, courier: "beto" }) fails :conflict

  expect steward.repay("r2", to_ana(25_001, :from_cash)) fails :more_than_owed
  expect steward.repay("r2", to_ana(25_000, :from_cash)) == :counted
  expect steward.standing("ana").cash == 35_000
    and steward.debts("ana") == [debt_for(c, repaid: 40_000)]

  steward = Steward.load(steward.save())
  expect steward.repay("r1", r1) == :repeated
  expect steward.report(event("ana", :deposit, "r1", 5_000)) == :counted
}

test "a repayment stays with its debt when an earlier purchase becomes one" {
  var steward = owners_fleet()
  expect steward.offer(c, ana) == :approved and steward.offer(g, ana) == :approved
  expect steward.report(event("ana", :pickup, "c", 40_000)) == :counted
  expect steward.report(event("ana", :pickup, "g", 30_000)) == :counted
  steward.cancel("g")
  expect steward.repay("r1", to_ana(20_000, :by_transfer)) == :counted
  steward.cancel("c")
  expect steward.debts("ana") == [debt_for(c), debt_for(g, repaid: 20_000)]
  expect steward.repay("r2", to_ana(45_000, :by_transfer)) == :counted
  expect steward.debts("ana") == [debt_for(c, repaid: 40_000), debt_for(g, repaid: 25_000)]
}

test "a repayment from cash leaves enough for the orders that a courier has" {
  var steward = ana_lost_c()
  expect steward.offer(g, ana) == :approved
  expect steward.repay("r1", to_ana(40_001, :from_cash)) fails :more_than_owed
  expect steward.repay("r1", to_ana(30_001, :from_cash)) fails :needs_cash
  expect steward.repay("r1", to_ana(30_000, :from_cash)) == :counted
  expect steward.standing("ana").projected == [0, 0]
  expect steward.repay("r2", to_ana(10_000, :by_transfer)) == :counted
}

const first_day = Statement {
  name: "2027-01-09",
  opening_cash: 100_000,
  pickups: 40_000,
  repaid_from_cash: 40_000,
  closing_cash: 20_000,
}

fn c_repaid_by_settling() -> Steward {
  var steward = owners_fleet()
  expect steward.offer(c, ana) == :approved
  expect steward.report(event("ana", :pickup, "c", 40_000)) == :counted
  steward.cancel("c")
  steward.set_shift("ana", false)
  expect steward.settle("ana", "2027-01-09") == :made(first_day)
  steward
}

test "a mistyped pickup that settling repaid is corrected once the repayment is reversed" {
  var steward = c_repaid_by_settling()
  expect steward.reverse_repayment("t1", from_ana("c", 36_000)) == :counted
  expect steward.standing("ana").cash == 56_000

  steward = Steward.load(steward.save())
  expect steward.reverse_repayment("t1", from_ana("c", 36_000)) == :repeated
  expect steward.reverse_repayment("t1", from_ana("c", 4_000)) fails :conflict
  expect steward.reverse_repayment("t2", from_ana("c", 4_001)) fails :more_than_repaid
  expect steward.correct(correction(:pickup, "c", 40_000, 4_000)) == :counted
  expect steward.debts("ana") == [Debt { order: "c", amount: 4_000, repaid: 4_000 }]
  second_day = Statement {
    name: "2027-01-10",
    opening_cash: 20_000,
    pickups: -36_000,
    repaid_from_cash: -36_000,
    closing_cash: 92_000,
  }

  expect steward.settle("ana", "2027-01-10") == :made(second_day)
  expect steward.statements("ana") == [first_day, second_day]
}

test "a repayment from cash that was already banked is reversed, and made by transfer" {
  var steward = c_repaid_by_settling()
  expect steward.report(event("ana", :deposit, "n1", 60_000)) == :counted
  expect steward.standing("ana").cash == -40_000
  expect steward.reverse_repayment("t1", from_ana("c", 40_000)) == :counted
  expect steward.standing("ana").cash == 0

  expect steward.repay("t1", to_ana(40_000, :by_transfer)) == :counted
  expect steward.reverse_repayment("t2", from_ana("c", 1)) fails :more_than_repaid
  expect steward.settle("ana", "2027-01-10") == :made(Statement {
    name: "2027-01-10",
    opening_cash: 20_000,
    deposits: 60_000,
    repaid_from_cash: -40_000,
    transfers: 40_000,
    closing_cash: 0,
  })
}

test "the next settlement repays from cash again what was reversed" {
  var steward = c_repaid_by_settling()
  expect steward.reverse_repayment("t1", from_ana("c", 40_000)) == :counted
  expect steward.standing("ana").cash == 60_000 and steward.debts("ana") == [debt_for(c)]
  expect steward.settle("ana", "2027-01-10")
    == :made(Statement { name: "2027-01-10", opening_cash: 20_000, closing_cash: 20_000 })

  expect steward.reverse_repayment("t1", from_ana("c", 40_000)) == :repeated
  expect steward.standing("ana").cash == 20_000
  expect steward.debts("ana") == [debt_for(c, repaid: 40_000)]
}
