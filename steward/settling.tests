import /src/samples { block, order }

test "settling is refused on shift, and then with stops left, and that leaves the name unused" {
  var steward = fleet(50)
  expect steward.offer(order("a"), ana) == :approved
  expect steward.settle("ana", "sat") fails :on_shift
  steward.set_shift("ana", false)
  expect steward.settle("ana", "sat") fails :stops_left
  expect steward.settle("carla", "sat") fails :unknown_courier
  expect steward.statements("carla") fails :unknown_courier
  expect steward.statements("ana") == []
  steward.cancel("a")
  expect steward.settle("ana", "sat")
    == :made(Statement { name: "sat", opening_cash: 50, closing_cash: 50 })
}

test "each statement has just what was counted since the one before" {
  var steward = fleet(50)
  steward.set_shift("ana", false)
  for day in 0..3 {
    steward.lose("lost {day}", 100)
    _ = steward.report(event("ana", :handover, "sold {day}", 200))
    _ = steward.report(event("ana", :change, "n{day}", 7))
    _ = steward.report(event("ana", :deposit, "n{day}", 16))
    _ = steward.repay("t{day}", to_ana(10, :by_transfer))
    _ = steward.repay("c{day}", to_ana(5, :from_cash))
    expect steward.settle("ana", "day {day}") == :made(Statement {
      name: "day {day}",
      opening_cash: 50 + day,
      handovers: 200,
      change: 7,
      pickups: 100,
      deposits: 16,
      repaid_from_cash: 90,
      transfers: 10,
      closing_cash: 51 + day,
    })
  }

  expect steward.statements("ana").map(made => made.name) == ["day 0", "day 1", "day 2"]
  expect steward.statements("beto") == []
}

test "settling again under a name changes nothing, whatever has happened since" {
  var steward = going_home(10, 0)
  :made(statement) = steward.settle("ana", "sat") else panic("it's new")
  steward.lose("a", 4)
  steward.set_shift("ana", true)
  expect steward.offer(order("b"), ana) == :approved
  before = steward
  expect steward.settle("ana", "sat") == :repeated(statement)
  expect steward == before
}

test "settling may repay more at once than any one amount" {
  most = 1_000_000_000_000
  var steward = going_home(0, 0)
  for id in ["a", "b", "c"] { steward.lose(id, most) }
  for id in ["1", "2", "3", "4", "5"] { _ = steward.report(event("ana", :change, id, most)) }
  :made(statement) = steward.settle("ana", "sat") else panic("it's new")
  expect statement.repaid_from_cash == 2 * most and statement.still_owed == most
  expect steward.debts("ana").map(debt => Int(debt.repaid)) == [most, most, 0]
}

// ---- The owner's worked cases ----

const saturday = Statement {
  name: "sat",
  opening_cash: 100_000,
  handovers: 80_000,
  pickups: 40_000,
  deposits: 100_000,
  repaid_from_cash: 40_000,
  closing_cash: 0,
}

fn settled_on_saturday() -> Steward {
  var steward = ana_lost_c()
  ana_buys(edit steward, a)
  expect steward.report(event("ana", :handover, "a", 80_000)) == :counted
  expect steward.standing("ana").cash == 140_000 and steward.advise("ana", block(0)) == :carry_on
  expect steward.settle("ana", "sat") fails :on_shift

  steward.set_shift("ana", false)
  expect steward.advise("ana", block(0)) == :go(errand_now(:deposit, 100_000, false))
  expect steward.report(event("ana", :deposit, "n", 100_000)) == :counted
  expect steward.advise("ana", block(0)) == :carry_on
  expect steward.settle("ana", "sat") == :made(saturday)
  steward
}

test "a courier deposits all but what they're owed, and settling repays them" {
  var steward = settled_on_saturday()
  expect steward.debts("ana") == [debt_for(c, repaid: 40_000)]
  steward.set_shift("beto", false)
  expect steward.settle("beto", "sat")
    == :made(Statement { name: "sat", opening_cash: 100_000, closing_cash: 100_000 })
}

test "a late report goes on the next statement" {
  var steward = settled_on_saturday()
  steward.cancel("g")
  expect steward.report(event("ana", :pickup, "g", 30_000)) == :unplanned
  expect steward.advise("ana", block(0)) == :go(errand_now(:collect_change, 30_000, true))
  expect steward.settle("ana", "sat") == :repeated(saturday)
  sunday = Statement {
    name: "sun",
    opening_cash: 0,
    pickups: 30_000,
    closing_cash: -30_000,
    still_owed: 30_000,
  }

  expect steward.settle("ana", "sun") == :made(sunday)
  steward.set_shift("ana", true)
  expect steward.advise("ana", block(0)) == :go(errand_now(:collect_change, 80_000, true))

  steward = Steward.load(steward.save())
  expect steward.settle("ana", "sat") == :repeated(saturday)
  expect steward.statements("ana") == [saturday, sunday]
}

test "a courier holds back no more than their limit, but settling repays all that it can" {
  var steward = ana_lost_c()
  steward.set_terms("ana", Terms { low: 0, target: 10_000, high: 20_000, limit: 25_000 })
  steward.set_shift("ana", false)
  expect steward.advise("ana", block(0)) == :go(errand_now(:deposit, 35_000, true))
  expect steward.settle("ana", "sat") == :made(Statement {
    name: "sat",
    opening_cash: 100_000,
    pickups: 40_000,
    repaid_from_cash: 40_000,
    closing_cash: 20_000,
  })

  expect steward.advise("ana", block(0)) == :go(errand_now(:deposit, 20_000, false))
}

// A build from before shifts and repayments wrote this, from Go, once Ana had lost c and then d.
// Never rewrite it.
const lost_two: [u8] = embed "../tests/lost_two.snapshot"

test "a courier from an older snapshot is repaid and settled" {
  var steward = Steward.load(lost_two)
  debt_for_d = Debt { order: "d", amount: 30_000 }
  expect steward.standing("ana").is_on_shift and steward.standing("ana").cash == 30_000
  expect steward.debts("ana") == [debt_for(c), debt_for_d] and steward.statements("ana") == []

  expect steward.repay("r1", to_ana(5_000, :by_transfer)) == :counted
  steward.set_shift("ana", false)
  expect steward.advise("ana", block(0)) == :carry_on
  expect steward.settle("ana", "sat") == :made(Statement {
    name: "sat",
    opening_cash: 100_000,
    pickups: 70_000,
    repaid_from_cash: 30_000,
    transfers: 5_000,
    closing_cash: 0,
    still_owed: 35_000,
  })

  expect steward.debts("ana") == [debt_for(c, repaid: 35_000), debt_for_d]
}
