// The owner's worked cases, with their own amounts.

import /steward { Candidate, Receipt, Report, Steward }
import /src/errands { CashPoint }
import /src/ledger { EntryKind }
import /src/money { Pesos }
import /src/orders { Placement }
import /src/route { Breach, StopKind }
import /src/samples { block, order }
import /src/terms { Terms }

const usual = Terms { low: 20_000, target: 50_000, high: 150_000, limit: 200_000 }
const point = CashPoint { id: "shop", place: block(3), takes_deposits: true, gives_change: true }
const a = order("a", collection: 80_000)
const b = order("b", purchase: 150_000)
const ana = Candidate { courier: "ana" }

fn fleet() -> Steward {
  var steward = Steward.new()
  steward.enroll("ana", usual, 100_000)
  steward.enroll("beto", usual, 100_000)
  steward.set_cash_points([point])
  steward
}

fn ana_has_a() -> Steward {
  var steward = fleet()
  expect steward.offer(a, ana) == :approved
  steward
}

fn report(
  edit steward: Steward,
  courier: Str,
  kind: EntryKind,
  reference: Str,
  amount: Pesos,
) -> Receipt {
  steward.report(Report { kind, courier, reference, amount })
}

fn position(steward: Steward, kind: StopKind) -> Int {
  steward.standing("ana").stops.find_where(stop => stop.kind == kind) else panic("she has it")
}

test "a report that comes after dispatch has read the route doesn't move a placement" {
  var steward = ana_has_a()
  at = position(steward, :handover)
  early = Candidate { ..ana, placement: Placement { pickup_before: at, handover_before: at } }
  expect steward.offer(b, early) == :unsafe(Breach { stop: 1, kind: :short, by: 50_000 })
  expect report(edit steward, "ana", :pickup, "a", 0) == :counted
  expect steward.offer(b, early) == :unsafe(Breach { stop: 0, kind: :short, by: 50_000 })
  expect steward.offer(b, ana) == :approved
}
