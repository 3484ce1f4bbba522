// The owner's worked cases, with their own amounts.

import /steward {
  Correction, Repayment, Steward, ana, ana_at, ana_has_a, ana_buys, ana_lost_c, debt_for,
  errand_now, beto, correction, event, to_ana, a, c, f, g, owners_fleet, owners_terms, shop,
}
import /src/courier { Debt }
import /src/errands { Advice, CashPoint, Errand, ErrandKind }
import /src/ledger { EntryKind, Way }
import /src/money { Pesos }
import /src/orders { Order, Placement }
import /src/route { Breach, StopId }
import /src/samples { block, handover_of, order, pickup_of }
import /src/statements { Statement }
import /src/terms { Terms }

const saturday = Statement {
  name: "sat",
  opening_cash: 100_000,
  handovers: 80_000,
  pickups: 40_000,
  deposits: 100_000,
  repaid_from_cash: 40_000,
  closing_cash: 0,
}

fn settled_on_saturday() -> Steward {
  var steward = ana_lost_c()
  ana_buys(edit steward, a)
  expect steward.report(event("ana", :handover, "a", 80_000)) == :counted
  expect steward.standing("ana").cash == 140_000 and steward.advise("ana", block(0)) == :carry_on
  expect steward.settle("ana", "sat") fails :on_shift

  steward.set_shift("ana", false)
  expect steward.advise("ana", block(0)) == :go(errand_now(:deposit, 100_000, false))
  expect steward.report(event("ana", :deposit, "n", 100_000)) == :counted
  expect steward.advise("ana", block(0)) == :carry_on
  expect steward.settle("ana", "sat") == :made(saturday)
  steward
}

test "a courier deposits all but what they're owed, and settling repays them" {
  var steward = settled_on_saturday()
  expect steward.debts("ana") == [debt_for(c, repaid: 40_000)]
  steward.set_shift("beto", false)
  expect steward.settle("beto", "sat")
    == :made(Statement { name: "sat", opening_cash: 100_000, closing_cash: 100_000 })
}

test "a late report goes on the next statement" {
  var steward = settled_on_saturday()
  steward.cancel("g")
  expect steward.report(event("ana", :pickup, "g", 30_000)) == :unplanned
  expect steward.advise("ana", block(0)) == :go(errand_now(:collect_change, 30_000, true))
  expect steward.settle("ana", "sat") == :repeated(saturday)
  sunday = Statement {
    name: "sun",
    opening_cash: 0,
    pickups: 30_000,
    closing_cash: -30_000,
    still_owed: 30_000,
  }

  expect steward.settle("ana", "sun") == :made(sunday)
  steward.set_shift("ana", true)
  expect steward.advise("ana", block(0)) == :go(errand_now(:collect_change, 80_000, true))

  steward = Steward.load(steward.save())
  expect steward.settle("ana", "sat") == :repeated(saturday)
  expect steward.statements("ana") == [saturday, sunday]
}

test "a courier holds back no more than their limit, but settling repays all that it can" {
  var steward = ana_lost_c()
  steward.set_terms("ana", Terms { low: 0, target: 10_000, high: 20_000, limit: 25_000 })
  steward.set_shift("ana", false)
  expect steward.advise("ana", block(0)) == :go(errand_now(:deposit, 35_000, true))
  expect steward.settle("ana", "sat") == :made(Statement {
    name: "sat",
    opening_cash: 100_000,
    pickups: 40_000,
    repaid_from_cash: 40_000,
    closing_cash: 20_000,
  })

  expect steward.advise("ana", block(0)) == :go(errand_now(:deposit, 20_000, false))
}

// A build from before shifts and repayments wrote this, from Go, once Ana had lost c and then d.
// Never rewrite it.
const lost_two: [u8] = embed "lost_two.snapshot"

test "a courier from an older snapshot is repaid and settled" {
  var steward = Steward.load(lost_two)
  debt_for_d = Debt { order: "d", amount: 30_000 }
  expect steward.standing("ana").is_on_shift and steward.standing("ana").cash == 30_000
  expect steward.debts("ana") == [debt_for(c), debt_for_d] and steward.statements("ana") == []

  expect steward.repay("r1", to_ana(5_000, :by_transfer)) == :counted
  steward.set_shift("ana", false)
  expect steward.advise("ana", block(0)) == :carry_on
  expect steward.settle("ana", "sat") == :made(Statement {
    name: "sat",
    opening_cash: 100_000,
    pickups: 70_000,
    repaid_from_cash: 30_000,
    transfers: 5_000,
    closing_cash: 0,
    still_owed: 35_000,
  })

  expect steward.debts("ana") == [debt_for(c, repaid: 35_000), debt_for_d]
}
