// What the tests of several parts share. Each part's own tests are beside it, in steward/.

import ./src/errands { Errand, ErrandKind }
import ./src/route { StopId }
import ./src/samples { bank, block, describe, kiosk, order, usual_terms }

// Unless it's given other amounts, Beto carries 50, and both have a limit of 200.
fn fleet(ana_cash: Pesos, beto_cash: Pesos = 50, terms: Terms = usual_terms) -> Steward {
  var steward = Steward.new()
  steward.enroll("ana", terms, ana_cash)
  steward.enroll("beto", terms, beto_cash)
  steward
}

pub const ana = Candidate { courier: "ana" }
pub const beto = Candidate { courier: "beto" }

pub fn ana_at(pickup_before: StopId?, handover_before: StopId?) -> Candidate {
  Candidate { courier: "ana", placement: Placement { pickup_before, handover_before } }
}

pub fn event(courier: Str, kind: EntryKind, reference: Str, amount: Pesos) -> Report {
  Report { kind, courier, reference, amount }
}

pub fn correction(kind: EntryKind, reference: Str, recorded: Pesos, right: Pesos) -> Correction {
  Correction { kind, courier: "ana", reference, recorded, right }
}

pub fn to_ana(amount: Pesos, way: Way) -> Repayment { Repayment { courier: "ana", amount, way } }

pub fn from_ana(order: Str, amount: Pesos) -> Reversal {
  Reversal { courier: "ana", order, amount }
}

fn Steward.route(self, courier: Str) -> Text {
  @standing(courier).stops.map(stop => "{stop.kind.name} {stop.order}").join(", ")
}

fn Steward.ana_advice(self) -> Text { describe(@advise("ana", block(0))) }

// Ana pays for an order, which is then canceled.
fn Steward.lose(edit self, order: Str, paid: Pesos) {
  _ = @report(event("ana", :pickup, order, paid))
  @cancel(order)
}

// Ana is off shift, with this cash and this much owed to her.
fn going_home(cash: Int, owed: Pesos) -> Steward {
  var steward = fleet(cash + owed)
  steward.set_cash_points([bank(1), kiosk(1)])
  steward.lose("lost", owed)
  steward.set_shift("ana", false)
  steward
}

// The owner's worked cases keep the owner's own amounts, which start from these.
pub const owners_terms = Terms { low: 20_000, target: 50_000, high: 150_000, limit: 200_000 }
pub const shop = CashPoint { id: "shop", place: block(3), takes_deposits: true, gives_change: true }
pub const a = order("a", collection: 80_000)
pub const b = order("b", purchase: 90_000)
pub const c = order("c", purchase: 40_000, collection: 45_000)
pub const d = order("d", purchase: 5_000)
pub const e = order("e", purchase: 80_000)
pub const f = order("f", purchase: 150_000)
pub const g = order("g", purchase: 30_000)

pub fn owners_fleet(ana_cash: Pesos = 100_000) -> Steward {
  var steward = fleet(ana_cash, 100_000, owners_terms)
  steward.set_cash_points([shop])
  steward
}

pub fn ana_has_a() -> Steward {
  var steward = owners_fleet()
  expect steward.offer(a, ana) == :approved
  steward
}

pub fn ana_buys(edit steward: Steward, bought: Order) {
  expect steward.offer(bought, ana) == :approved
  expect steward.report(event("ana", :pickup, bought.id, bought.purchase)) == :counted
}

pub fn ana_lost_c() -> Steward {
  var steward = owners_fleet()
  ana_buys(edit steward, c)
  steward.cancel("c")
  steward
}

pub fn debt_for(lost: Order, repaid: Pesos = 0) -> Debt {
  Debt { order: lost.id, amount: lost.purchase, repaid }
}

// An errand to the shop, for a courier with no stops.
pub fn errand_now(kind: ErrandKind, amount: Int, is_urgent: Bool) -> Errand {
  Errand { kind, amount, point: shop, before_stop: 0, next_stop: none, is_urgent }
}

test "settling is refused on shift, and then with stops left, and that leaves the name unused" {
  var steward = fleet(50)
  expect steward.offer(order("a"), ana) == :approved
  expect steward.settle("ana", "sat") fails :on_shift
  steward.set_shift("ana", false)
  expect steward.settle("ana", "sat") fails :stops_left
  expect steward.settle("carla", "sat") fails :unknown_courier
  expect steward.statements("carla") fails :unknown_courier
  expect steward.statements("ana") == []
  steward.cancel("a")
  expect steward.settle("ana", "sat")
    == :made(Statement { name: "sat", opening_cash: 50, closing_cash: 50 })
}

test "each statement has just what was counted since the one before" {
  var steward = fleet(50)
  steward.set_shift("ana", false)
  for day in 0..3 {
    steward.lose("lost {day}", 100)
    _ = steward.report(event("ana", :handover, "sold {day}", 200))
    _ = steward.report(event("ana", :change, "n{day}", 7))
    _ = steward.report(event("ana", :deposit, "n{day}", 16))
    _ = steward.repay("t{day}", to_ana(10, :by_transfer))
    _ = steward.repay("c{day}", to_ana(5, :from_cash))
    expect steward.settle("ana", "day {day}") == :made(Statement {
      name: "day {day}",
      opening_cash: 50 + day,
      handovers: 200,
      change: 7,
      pickups: 100,
      deposits: 16,
      repaid_from_cash: 90,
      transfers: 10,
      closing_cash: 51 + day,
    })
  }

  expect steward.statements("ana").map(made => made.name) == ["day 0", "day 1", "day 2"]
  expect steward.statements("beto") == []
}

test "settling again under a name changes nothing, whatever has happened since" {
  var steward = going_home(10, 0)
  :made(statement) = steward.settle("ana", "sat") else panic("it's new")
  steward.lose("a", 4)
  steward.set_shift("ana", true)
  expect steward.offer(order("b"), ana) == :approved
  before = steward
  expect steward.settle("ana", "sat") == :repeated(statement)
  expect steward == before
}

test "settling may repay more at once than any one amount" {
  most = 1_000_000_000_000
  var steward = going_home(0, 0)
  for id in ["a", "b", "c"] { steward.lose(id, most) }
  for id in ["1", "2", "3", "4", "5"] { _ = steward.report(event("ana", :change, id, most)) }
  :made(statement) = steward.settle("ana", "sat") else panic("it's new")
  expect statement.repaid_from_cash == 2 * most and statement.still_owed == most
  expect steward.debts("ana").map(debt => Int(debt.repaid)) == [most, most, 0]
}

fn busy_fleet() -> Steward {
  var steward = fleet(100)
  steward.set_cash_points([bank(1)])
  _ = steward.offer(order("a", purchase: 30), ana)
  _ = steward.offer(order("b", collection: 30), beto)
  _ = steward.report(event("ana", :pickup, "a", 30))
  _ = steward.report(event("ana", :deposit, "n", 20))
  steward.cancel("a")
  steward
}

test "a restart forgets no notice, debt or order" {
  var steward = Steward.load(busy_fleet().save())
  expect steward == busy_fleet()
  expect steward.report(event("ana", :deposit, "n", 20)) == :repeated
  expect steward.debts("ana") == [Debt { order: "a", amount: 30 }]
  expect steward.offer(order("b"), ana) == :taken
}

test "a snapshot that's damaged or cut short is refused" {
  snapshot = busy_fleet().save()
  for at in 0..snapshot.size {
    var damaged = copy snapshot
    damaged[at] ^= 1
    expect Steward.load(damaged) fails :bad_snapshot
    expect Steward.load(snapshot[..at]) fails :bad_snapshot
  }
}

fn with_checksum(body: [u8]) -> List<u8> { concat([crc.crc32(0, body).be_bytes(), body]) }

test "a snapshot with a good checksum is refused if it doesn't hold a steward" {
  body = busy_fleet().save()[4..]
  expect Steward.load(with_checksum(body)) == busy_fleet()
  expect Steward.load(with_checksum(body[..each(0, body.size - 1)])) fails :bad_snapshot
  expect Steward.load(with_checksum(body + [0])) fails :bad_snapshot
}

test "a snapshot with a good checksum is refused if it contradicts itself" {
  var steward = fleet(50)
  _ = steward.offer(order("waiting"), ana)
  _ = steward.report(event("ana", :deposit, "notice", 10))
  steward.enroll("carla", usual_terms, 0x4567)
  steward.cancel("Waiting")
  var body = copy steward.save()[4..]
  expect Steward.load(with_checksum(body)) == steward

  // Carla's cash, the notice and the order are each saved more than once, and this changes just one
  // copy. Changing "Waiting" instead cancels the order that's on Ana's route.
  carla_cash = u16(0x4567).le_bytes()
  part = each(carla_cash[..], "notice".bytes, "waiting".bytes, "Waiting".bytes)
  at = body.find_bytes(part) else panic("it was saved")
  body[at] ^= 0x20
  expect Steward.load(with_checksum(body)) fails :bad_snapshot
}

test "a snapshot with a good checksum is refused if a statement doesn't add up" {
  var steward = going_home(0, 0)
  _ = steward.report(event("ana", :change, "n", 0x1100))
  _ = steward.report(event("ana", :change, "m", 0x2200))
  _ = steward.report(event("ana", :deposit, "n", 0x0100))
  expect steward.settle("ana", "sat") is :made(made) and made.change == 0x3300
  var body = copy steward.save()[4..]
  expect Steward.load(with_checksum(body)) == steward

  at = body.find_bytes(u16(0x3300).le_bytes()) else panic("it was saved")
  body[at] += 1
  expect Steward.load(with_checksum(body)) fails :bad_snapshot
}

test "a snapshot with a good checksum is refused if it has repaid more than a debt" {
  var steward = going_home(0, 0x3300)
  _ = steward.repay("r", to_ana(0x1000, :by_transfer))
  _ = steward.repay("s", to_ana(0x2200, :by_transfer))
  var body = copy steward.save()[4..]
  expect Steward.load(with_checksum(body)) == steward

  at = body.find_bytes(u16(0x3200).le_bytes()) else panic("it was saved")
  body[at + 1] += 2
  expect Steward.load(with_checksum(body)) fails :bad_snapshot
}
