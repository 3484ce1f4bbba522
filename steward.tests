// What the tests of several parts share. Each part's own tests are beside it, in steward/.

import ./src/errands { Errand, ErrandKind }
import ./src/route { StopId }
import ./src/samples { bank, block, describe, kiosk, order, usual_terms }

// Unless it's given other amounts, Beto carries 50, and both have a limit of 200.
fn fleet(ana_cash: Pesos, beto_cash: Pesos = 50, terms: Terms = usual_terms) -> Steward {
  var steward = Steward.new()
  steward.enroll("ana", terms, ana_cash)
  steward.enroll("beto", terms, beto_cash)
  steward
}

const ana = Candidate { courier: "ana" }
const beto = Candidate { courier: "beto" }

fn ana_at(pickup_before: StopId?, handover_before: StopId?) -> Candidate {
  Candidate { courier: "ana", placement: Placement { pickup_before, handover_before } }
}

pub fn event(courier: Str, kind: EntryKind, reference: Str, amount: Pesos) -> Report {
  Report { kind, courier, reference, amount }
}

fn correction(kind: EntryKind, reference: Str, recorded: Pesos, right: Pesos) -> Correction {
  Correction { kind, courier: "ana", reference, recorded, right }
}

fn to_ana(amount: Pesos, way: Way) -> Repayment { Repayment { courier: "ana", amount, way } }

fn from_ana(order: Str, amount: Pesos) -> Reversal { Reversal { courier: "ana", order, amount } }

fn Steward.route(self, courier: Str) -> Text {
  @standing(courier).stops.map(stop => "{stop.kind.name} {stop.order}").join(", ")
}

fn Steward.ana_advice(self) -> Text { describe(@advise("ana", block(0))) }

// Ana pays for an order, which is then canceled.
fn Steward.lose(edit self, order: Str, paid: Pesos) {
  _ = @report(event("ana", :pickup, order, paid))
  @cancel(order)
}

// Ana is off shift, with this cash and this much owed to her.
fn going_home(cash: Int, owed: Pesos) -> Steward {
  var steward = fleet(cash + owed)
  steward.set_cash_points([bank(1), kiosk(1)])
  steward.lose("lost", owed)
  steward.set_shift("ana", false)
  steward
}

// ---- For the owner's worked cases, which keep the owner's own amounts ----

const owners_terms = Terms { low: 20_000, target: 50_000, high: 150_000, limit: 200_000 }
const shop = CashPoint { id: "shop", place: block(3), takes_deposits: true, gives_change: true }
const a = order("a", collection: 80_000)
const b = order("b", purchase: 90_000)
const c = order("c", purchase: 40_000, collection: 45_000)
const d = order("d", purchase: 5_000)
const e = order("e", purchase: 80_000)
const f = order("f", purchase: 150_000)
const g = order("g", purchase: 30_000)

fn owners_fleet(ana_cash: Pesos = 100_000) -> Steward {
  var steward = fleet(ana_cash, 100_000, owners_terms)
  steward.set_cash_points([shop])
  steward
}

fn ana_has_a() -> Steward {
  var steward = owners_fleet()
  expect steward.offer(a, ana) == :approved
  steward
}

fn ana_buys(edit steward: Steward, bought: Order) {
  expect steward.offer(bought, ana) == :approved
  expect steward.report(event("ana", :pickup, bought.id, bought.purchase)) == :counted
}

fn ana_lost_c() -> Steward {
  var steward = owners_fleet()
  ana_buys(edit steward, c)
  steward.cancel("c")
  steward
}

fn debt_for(lost: Order, repaid: Pesos = 0) -> Debt {
  Debt { order: lost.id, amount: lost.purchase, repaid }
}

// An errand to the shop, for a courier with no stops.
fn errand_now(kind: ErrandKind, amount: Int, is_urgent: Bool) -> Errand {
  Errand { kind, amount, point: shop, before_stop: 0, next_stop: none, is_urgent }
}
