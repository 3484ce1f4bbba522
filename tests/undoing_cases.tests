// The owner's worked cases on undoing mistakes, with their own amounts.

import /steward {
  Steward, ana, beto, correction, event, from_ana, to_ana, b, c, d, e, owners_fleet, owners_terms,
}
import /src/courier { Debt }
import /src/ledger { EntryKey, EntryKind }
import /src/route { Breach }
import /src/samples { key, order }
import /src/money { Pesos }
import /src/statements { Statement }

const first_day = Statement {
  name: "2027-01-09",
  opening_cash: 100_000,
  pickups: 40_000,
  repaid_from_cash: 40_000,
  closing_cash: 20_000,
}

fn c_repaid_by_settling() -> Steward {
  var steward = owners_fleet()
  expect steward.offer(c, ana) == :approved
  expect steward.report(event("ana", :pickup, "c", 40_000)) == :counted
  steward.cancel("c")
  steward.set_shift("ana", false)
  expect steward.settle("ana", "2027-01-09") == :made(first_day)
  steward
}

test "a mistyped pickup that settling repaid is corrected once the repayment is taken back" {
  var steward = c_repaid_by_settling()
  expect steward.take_back_repayment("t1", from_ana("c", 36_000)) == :counted
  expect steward.standing("ana").cash == 56_000

  steward = Steward.load(steward.save())
  expect steward.take_back_repayment("t1", from_ana("c", 36_000)) == :repeated
  expect steward.take_back_repayment("t1", from_ana("c", 4_000)) fails :conflict
  expect steward.take_back_repayment("t2", from_ana("c", 4_001)) fails :more_than_repaid
  expect steward.correct(correction(:pickup, "c", 40_000, 4_000)) == :counted
  expect steward.debts("ana") == [Debt { order: "c", amount: 4_000, repaid: 4_000 }]
  second_day = Statement {
    name: "2027-01-10",
    opening_cash: 20_000,
    pickups: -36_000,
    repaid_from_cash: -36_000,
    closing_cash: 92_000,
  }

  expect steward.settle("ana", "2027-01-10") == :made(second_day)
  expect steward.statements("ana") == [first_day, second_day]
}

test "a repayment from cash that was already banked is taken back, and made by transfer" {
  var steward = c_repaid_by_settling()
  expect steward.report(event("ana", :deposit, "n1", 60_000)) == :counted
  expect steward.standing("ana").cash == -40_000
  expect steward.take_back_repayment("t1", from_ana("c", 40_000)) == :counted
  expect steward.standing("ana").cash == 0

  expect steward.repay("t1", to_ana(40_000, :by_transfer)) == :counted
  expect steward.take_back_repayment("t2", from_ana("c", 1)) fails :more_than_repaid
  expect steward.settle("ana", "2027-01-10") == :made(Statement {
    name: "2027-01-10",
    opening_cash: 20_000,
    deposits: 60_000,
    repaid_from_cash: -40_000,
    transfers: 40_000,
    closing_cash: 0,
  })
}
