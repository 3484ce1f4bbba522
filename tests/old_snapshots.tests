// Loads snapshots that earlier builds wrote. A round trip can't notice a change that's made to both
// `save` and `load`, though an upgrade would then lose every notice and debt.
//
// Never rewrite a file in snapshots/. If the format has to change, add the next file beside it.

import /steward { Candidate, Repayment, Reversal, Standing, Steward, event }
import /src/courier { Debt }
import /src/errands { CashPoint }
import /src/ledger { EntryKind }
import /src/money { Pesos, max_pesos }
import /src/orders { Order, Placement }
import /src/places { Place }
import /src/route { Stop, StopId }
import /src/terms { Terms }

// Each of these holds the state that `state_in` gives. The first release wrote 0001, from Go.
const snapshots = embed "snapshots/"

const chapinero = Place { latitude: 4_648_283, longitude: -74_062_841 }
const leticia = Place { latitude: -4_215_278, longitude: -69_940_556 }
const bank = CashPoint { id: "bank", place: chapinero, takes_deposits: true, gives_change: false }
const kiosk = CashPoint { id: "kiosk", place: leticia, takes_deposits: false, gives_change: true }
const wide_terms = Terms { low: 20_000, target: 50_000, high: 150_000, limit: 200_000 }
const tight_terms = Terms { low: 10_000, target: 30_000, high: 90_000, limit: 95_000 }

fn order(id: Str, purchase: Pesos = 0, collection: Pesos = 0, change: Pesos = 0) -> Order {
  Order { id, restaurant: chapinero, customer: leticia, purchase, collection, change }
}

fn to(courier: Str, placement: Placement? = none) -> Candidate { Candidate { courier, placement } }

// This uses every field and case that the first snapshot could hold.
fn evening() -> Steward {
  var steward = Steward.new()
  steward.enroll("ana", wide_terms, 120_000)
  steward.enroll("iñaki", wide_terms, 5_000)
  steward.enroll("carla", wide_terms, max_pesos)
  steward.set_terms("iñaki", tight_terms)
  steward.set_cash_points([bank, kiosk])

  _ = steward.offer(order("started", 30_000, 37_000, 13_000), to("ana"))
  _ = steward.report(event("ana", :pickup, "started", 31_000))
  around = Placement { pickup_before: StopId { order: "started", kind: :handover } }
  _ = steward.offer(order("waiting", 20_000), to("ana", around))
  _ = steward.offer(order("spilled", 15_000, 18_000), to("ana"))
  _ = steward.report(event("ana", :pickup, "spilled", 15_000))
  steward.cancel("spilled")
  steward.cancel("early")
  _ = steward.report(event("ana", :pickup, "early", 4_000))

  _ = steward.offer(order("delivered", 0, 42_000), to("iñaki"))
  _ = steward.report(event("iñaki", :pickup, "delivered", 0))
  _ = steward.report(event("iñaki", :handover, "delivered", 42_000))
  _ = steward.offer(order("declined"), to("iñaki"))
  steward.withdraw("iñaki", "declined")
  _ = steward.report(event("iñaki", :deposit, "n-1", 50_000))
  _ = steward.report(event("carla", :change, "n-1", 7_000))
  steward
}

// Each later snapshot goes on from the one before, to use what its format added.
fn state_in(generation: Size) -> Steward {
  var steward = evening()
  if generation >= 1 {
    steward.enroll("elena", wide_terms, 90_000)
    steward.set_shift("elena", false)
  }

  if generation >= 2 {
    _ = steward.report(event("elena", :pickup, "early", 25_000))
    _ = steward.repay("r-1", Repayment { courier: "elena", amount: 6_000, way: :by_transfer })
    _ = steward.repay("r-2", Repayment { courier: "elena", amount: 8_000, way: :from_cash })
  }

  if generation >= 3 {
    _ = steward.report(event("elena", :handover, "stray", 3_000))
    _ = steward.report(event("elena", :change, "n-2", 2_000))
    _ = steward.report(event("elena", :deposit, "n-2", 55_000))
    _ = steward.settle("elena", "sábado")
    _ = steward.report(event("elena", :deposit, "n-3", 1_000))
    _ = steward.settle("elena", "domingo")
  }

  if generation >= 4 {
    _ = steward.reverse_repayment("r-1", Reversal { courier: "elena", order: "early", amount: 500 })
  }

  steward
}

fn upgraded(generation: Size) -> Steward { Steward.load(snapshots[generation].1) }

test "an old snapshot loads as the state that it was saved from" {
  generation = each(0..snapshots.size)
  expect upgraded(generation) == state_in(generation)
}

// If this fails, the format has changed. Add a snapshot, so that later builds have to read it too.
test "the newest snapshot is what this build writes" {
  expect state_in(snapshots.size - 1).save() == snapshots[snapshots.size - 1].1
}

test "an upgrade keeps each courier's cash, terms and route" {
  steward = upgraded(each(0..snapshots.size))
  expect steward.standing("ana") == Standing {
    cash: 70_000,
    terms: wide_terms,
    stops: [
      Stop { order: "waiting", kind: :pickup, place: chapinero, pays: 20_000, receives: 0 },
      Stop { order: "started", kind: :handover, place: leticia, pays: 13_000, receives: 50_000 },
      Stop { order: "waiting", kind: :handover, place: leticia, pays: 0, receives: 0 },
    ],
    projected: [50_000, 87_000, 87_000],
    is_on_shift: true,
  }

  expect steward.standing("iñaki")
    == Standing { cash: -3_000, terms: tight_terms, stops: [], projected: [], is_on_shift: true }
  expect steward.standing("carla").cash == 1_000_000_007_000
}

test "an upgrade keeps the debts, in order" {
  expect upgraded(each(0..snapshots.size)).debts("ana")
    == [Debt { order: "spilled", amount: 15_000 }, Debt { order: "early", amount: 4_000 }]
}

test "a report from before an upgrade still counts once" {
  var steward = upgraded(each(0..snapshots.size))
  expect steward.report(event("iñaki", :deposit, "n-1", 50_000)) == :repeated
  expect steward.report(event("ana", :deposit, "n-1", 50_000)) fails :conflict
  expect steward.report(event("carla", :change, "n-1", 7_000)) == :repeated
  expect steward.report(event("ana", :pickup, "started", 31_000)) == :repeated
  expect steward.report(event("iñaki", :handover, "delivered", 42_000)) == :repeated
}

test "an upgrade remembers which orders are free, and where the cash points are" {
  var steward = upgraded(each(0..snapshots.size))
  expect steward.offer(order("delivered"), to("ana")) == :taken
  expect steward.offer(order("early"), to("ana")) == :canceled
  expect steward.offer(order("declined"), to("ana")) == :approved
  expect steward.advise("carla", leticia) is :go(deposit) and deposit.point == bank
  expect steward.advise("iñaki", chapinero) is :go(change) and change.point == kiosk
}
