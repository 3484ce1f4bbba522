// The owner's worked cases on undoing mistakes, with their own amounts.

import /steward {
  Steward, ana, beto, correction, event, from_ana, to_ana, b, c, d, e, owners_fleet, owners_terms,
}
import /src/courier { Debt }
import /src/ledger { EntryKey, EntryKind }
import /src/route { Breach }
import /src/samples { key, order }
import /src/money { Pesos }
import /src/statements { Statement }

test "a payment that was reported against the wrong order is taken back" {
  var steward = owners_fleet()
  expect steward.offer(b, ana) == :approved and steward.offer(d, ana) == :approved
  expect steward.report(event("ana", :pickup, "b", 5_000)) == :counted
  expect steward.take_back_report("ana", key(:pickup, "b")) fails :not_zero
  expect steward.correct(correction(:pickup, "b", 5_000, 0)) == :counted
  expect steward.take_back_report("ana", key(:pickup, "b"))
  expect steward.standing("ana").cash == 100_000
  expect steward.standing("ana").stops == [d.pickup(), d.handover()]
  expect steward.take_back_report("ana", key(:pickup, "b")) fails :no_such_report

  expect steward.offer(b, ana) == :approved
  expect steward.report(event("ana", :pickup, "d", 5_000)) == :counted
  expect steward.offer(e, ana) == :unsafe(Breach { stop: 3, kind: :short, by: 75_000 })
  expect steward.report(event("ana", :pickup, "b", 90_000)) == :counted
  expect steward.standing("ana").cash == 5_000
}

test "a notice that was taken back counts for the right courier, even across a restart" {
  var steward = owners_fleet()
  expect steward.report(event("ana", :deposit, "n1", 50_000)) == :counted
  expect steward.correct(correction(:deposit, "n1", 50_000, 0)) == :counted
  expect not steward.take_back_report("ana", key(:deposit, "n1"))

  steward = Steward.load(steward.save())
  expect steward.report(event("beto", :deposit, "n1", 50_000)) == :counted
  expect steward.report(event("ana", :deposit, "n1", 50_000)) fails :conflict
  expect steward.standing("ana").cash == 100_000 and steward.standing("beto").cash == 50_000
}

fn beto_started_c() -> Steward {
  var steward = owners_fleet()
  expect steward.offer(c, beto) == :approved
  expect steward.report(event("beto", :pickup, "c", 0)) == :counted
  steward
}

test "taking back a stop frees its order, and leaves the report of its other stop" {
  var steward = beto_started_c()
  expect steward.take_back_report("beto", key(:pickup, "c"))
  expect steward.offer(c, ana) == :approved
  expect steward.report(event("ana", :pickup, "c", 40_000)) == :counted
  expect steward.report(event("ana", :handover, "c", 0)) == :counted
  expect steward.take_back_report("ana", key(:handover, "c"))
  expect steward.standing("ana").cash == 60_000 and steward.standing("ana").stops == []

  expect steward.offer(c, ana) == :approved
  expect steward.standing("ana").stops == [c.handover()]
  expect steward.standing("ana").projected == [105_000] and steward.debts("ana") == []
}

test "a report that another courier's debt rests on stays until its order is canceled" {
  var steward = beto_started_c()
  debts = [Debt { order: "c", amount: 40_000 }]
  expect steward.report(event("ana", :pickup, "c", 40_000)) == :unplanned
  expect steward.debts("ana") == debts
  expect steward.take_back_report("beto", key(:pickup, "c")) fails :would_lose_debt
  expect steward.standing("beto").stops == [c.handover()]

  steward.cancel("c")
  expect not steward.take_back_report("beto", key(:pickup, "c"))
  expect steward.debts("ana") == debts and steward.offer(c, ana) == :canceled
}

const first_day = Statement {
  name: "2027-01-09",
  opening_cash: 100_000,
  pickups: 40_000,
  repaid_from_cash: 40_000,
  closing_cash: 20_000,
}

fn c_repaid_by_settling() -> Steward {
  var steward = owners_fleet()
  expect steward.offer(c, ana) == :approved
  expect steward.report(event("ana", :pickup, "c", 40_000)) == :counted
  steward.cancel("c")
  steward.set_shift("ana", false)
  expect steward.settle("ana", "2027-01-09") == :made(first_day)
  steward
}

test "a mistyped pickup that settling repaid is corrected once the repayment is taken back" {
  var steward = c_repaid_by_settling()
  expect steward.take_back_repayment("t1", from_ana("c", 36_000)) == :counted
  expect steward.standing("ana").cash == 56_000

  steward = Steward.load(steward.save())
  expect steward.take_back_repayment("t1", from_ana("c", 36_000)) == :repeated
  expect steward.take_back_repayment("t1", from_ana("c", 4_000)) fails :conflict
  expect steward.take_back_repayment("t2", from_ana("c", 4_001)) fails :more_than_repaid
  expect steward.correct(correction(:pickup, "c", 40_000, 4_000)) == :counted
  expect steward.debts("ana") == [Debt { order: "c", amount: 4_000, repaid: 4_000 }]
  second_day = Statement {
    name: "2027-01-10",
    opening_cash: 20_000,
    pickups: -36_000,
    repaid_from_cash: -36_000,
    closing_cash: 92_000,
  }

  expect steward.settle("ana", "2027-01-10") == :made(second_day)
  expect steward.statements("ana") == [first_day, second_day]
}

test "a repayment from cash that was already banked is taken back, and made by transfer" {
  var steward = c_repaid_by_settling()
  expect steward.report(event("ana", :deposit, "n1", 60_000)) == :counted
  expect steward.standing("ana").cash == -40_000
  expect steward.take_back_repayment("t1", from_ana("c", 40_000)) == :counted
  expect steward.standing("ana").cash == 0

  expect steward.repay("t1", to_ana(40_000, :by_transfer)) == :counted
  expect steward.take_back_repayment("t2", from_ana("c", 1)) fails :more_than_repaid
  expect steward.settle("ana", "2027-01-10") == :made(Statement {
    name: "2027-01-10",
    opening_cash: 20_000,
    deposits: 60_000,
    repaid_from_cash: -40_000,
    transfers: 40_000,
    closing_cash: 0,
  })
}

test "a mistyped opening cash is corrected, until it's on a statement" {
  var steward = owners_fleet(1_000_000)
  expect steward.report(event("ana", :deposit, "n1", 30_000)) == :counted
  expect steward.correct_opening_cash("ana", 1_000_000, 100_000) == :counted
  expect steward.standing("ana").cash == 70_000
  expect steward.offer(order("large", purchase: 900_000), ana) is :unsafe(_)

  steward = Steward.load(steward.save())
  expect steward.correct_opening_cash("ana", 1_000_000, 100_000) == :repeated
  expect steward.correct_opening_cash("ana", 1_000_000, 90_000) fails :conflict
  steward.set_shift("ana", false)
  made = Statement {
    name: "2027-01-09",
    opening_cash: 100_000,
    deposits: 30_000,
    closing_cash: 70_000,
  }

  expect steward.settle("ana", "2027-01-09") == :made(made)
  expect steward.correct_opening_cash("ana", 100_000, 90_000) fails :already_settled

  expect steward.report(event("ana", :change, "k1", 10_000)) == :counted
  expect steward.settle("ana", "2027-01-09") == :repeated(made)
  expect steward.standing("ana").cash == 80_000 and steward.statements("ana") == [made]
}
