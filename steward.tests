// What the tests of several parts share. Each part's own tests are beside it, in steward/.

import ./src/errands { Errand, ErrandKind }
import ./src/route { StopId }
import ./src/samples { bank, block, describe, key, kiosk, order, usual_terms }

// Unless it's given other amounts, Beto carries 50, and both have a limit of 200.
fn fleet(ana_cash: Pesos, beto_cash: Pesos = 50, terms: Terms = usual_terms) -> Steward {
  var steward = Steward.new()
  steward.enroll("ana", terms, ana_cash)
  steward.enroll("beto", terms, beto_cash)
  steward
}

pub const ana = Candidate { courier: "ana" }
pub const beto = Candidate { courier: "beto" }

pub fn ana_at(pickup_before: StopId?, handover_before: StopId?) -> Candidate {
  Candidate { courier: "ana", placement: Placement { pickup_before, handover_before } }
}

pub fn event(courier: Str, kind: EntryKind, reference: Str, amount: Pesos) -> Report {
  Report { kind, courier, reference, amount }
}

pub fn correction(kind: EntryKind, reference: Str, recorded: Pesos, right: Pesos) -> Correction {
  Correction { kind, courier: "ana", reference, recorded, right }
}

pub fn to_ana(amount: Pesos, way: Way) -> Repayment { Repayment { courier: "ana", amount, way } }

pub fn from_ana(order: Str, amount: Pesos) -> Reversal {
  Reversal { courier: "ana", order, amount }
}

fn Steward.route(self, courier: Str) -> Text {
  @standing(courier).stops.map(stop => "{stop.kind.name} {stop.order}").join(", ")
}

fn Steward.ana_advice(self) -> Text { describe(@advise("ana", block(0))) }

// Ana pays for an order, which is then canceled.
fn Steward.lose(edit self, order: Str, paid: Pesos) {
  _ = @report(event("ana", :pickup, order, paid))
  @cancel(order)
}

// Ana is off shift, with this cash and this much owed to her.
fn going_home(cash: Int, owed: Pesos) -> Steward {
  var steward = fleet(cash + owed)
  steward.set_cash_points([bank(1), kiosk(1)])
  steward.lose("lost", owed)
  steward.set_shift("ana", false)
  steward
}

// The owner's worked cases keep the owner's own amounts, which start from these.
pub const owners_terms = Terms { low: 20_000, target: 50_000, high: 150_000, limit: 200_000 }
pub const shop = CashPoint { id: "shop", place: block(3), takes_deposits: true, gives_change: true }
pub const a = order("a", collection: 80_000)
pub const b = order("b", purchase: 90_000)
pub const c = order("c", purchase: 40_000, collection: 45_000)
pub const d = order("d", purchase: 5_000)
pub const e = order("e", purchase: 80_000)
pub const f = order("f", purchase: 150_000)
pub const g = order("g", purchase: 30_000)

pub fn owners_fleet(ana_cash: Pesos = 100_000) -> Steward {
  var steward = fleet(ana_cash, 100_000, owners_terms)
  steward.set_cash_points([shop])
  steward
}

pub fn ana_has_a() -> Steward {
  var steward = owners_fleet()
  expect steward.offer(a, ana) == :approved
  steward
}

pub fn ana_buys(edit steward: Steward, bought: Order) {
  expect steward.offer(bought, ana) == :approved
  expect steward.report(event("ana", :pickup, bought.id, bought.purchase)) == :counted
}

pub fn ana_lost_c() -> Steward {
  var steward = owners_fleet()
  ana_buys(edit steward, c)
  steward.cancel("c")
  steward
}

pub fn debt_for(lost: Order, repaid: Pesos = 0) -> Debt {
  Debt { order: lost.id, amount: lost.purchase, repaid }
}

// An errand to the shop, for a courier with no stops.
pub fn errand_now(kind: ErrandKind, amount: Int, is_urgent: Bool) -> Errand {
  Errand { kind, amount, point: shop, before_stop: 0, next_stop: none, is_urgent }
}

test "what was paid for a canceled order is owed, whichever is reported first" {
  var steward = fleet(50)
  expect steward.offer(order("a", purchase: 30, collection: 40), ana) == :approved
  is_cancel_first = each(false, true)
  if is_cancel_first { steward.cancel("a") }
  expect steward.debts("ana") == []
  _ = steward.report(event("ana", :pickup, "a", 32))
  if not is_cancel_first { steward.cancel("a") }

  expect steward.debts("ana") == [Debt { order: "a", amount: 32 }] and steward.debts("beto") == []
  expect steward.standing("ana").cash == 18 and steward.route("ana") == ""
}

test "repeats don't add to a debt" {
  var steward = fleet(50)
  for _ in 0..2 {
    _ = steward.report(event("ana", :pickup, "a", 30))
    steward.cancel("a")
  }

  expect steward.debts("ana") == [Debt { order: "a", amount: 30 }]
}

test "an order that's canceled after its handover is still owed" {
  var steward = fleet(50)
  _ = steward.report(event("ana", :pickup, "a", 30))
  _ = steward.report(event("ana", :handover, "a", 40))
  expect steward.debts("ana") == []
  steward.cancel("a")
  expect steward.debts("ana") == [Debt { order: "a", amount: 30 }]
  expect steward.standing("ana").cash == 60
}

test "nothing is owed where nothing was fronted" {
  var steward = fleet(50)
  _ = steward.report(event("ana", :pickup, "a", 0))
  _ = steward.report(event("ana", :deposit, "a", 10))
  steward.cancel("a")
  expect steward.debts("ana") == []
}

test "two couriers who paid for the same canceled order are both owed" {
  var steward = fleet(50)
  expect steward.offer(order("a", purchase: 30), ana) == :approved
  steward.withdraw("ana", "a")
  expect steward.offer(order("a", purchase: 30), beto) == :approved
  expect steward.report(event("ana", :pickup, "a", 30)) == :unplanned
  expect steward.report(event("beto", :pickup, "a", 30)) == :counted
  steward.cancel("a")
  expect steward.debts(each("ana", "beto")) == [Debt { order: "a", amount: 30 }]
}

test "a purchase is owed once another courier has the order and has started it, in any order" {
  var steward = fleet(50)
  start = event("beto", each(:pickup, :handover), "a", 0)
  var steps: List<Text> = ["ana pays", "beto is given it", "beto starts"]
  while not steps.is_empty() {
    expect steward.debts("ana") == []
    match steps.remove(each(0..steps.size)) {
      "ana pays" => _ = steward.report(event("ana", :pickup, "a", 30))
      "beto starts" => _ = steward.report(start)
      else => expect steward.offer(order("a"), beto) == :approved
    }
  }

  expect steward.withdraw("beto", "a") fails :already_started
  expect steward.debts("ana") == [Debt { order: "a", amount: 30 }]
}

test "nothing is owed for an order that's free, or that its courier hasn't started" {
  var steward = fleet(50)
  _ = steward.report(event("ana", :pickup, "a", 30))
  expect steward.offer(order("a"), beto) == :approved
  _ = steward.report(event("beto", each(:deposit, :change), "a", 1))
  expect steward.debts("ana") == []

  steward.withdraw("beto", "a")
  _ = steward.report(event("beto", :pickup, "a", 20))
  expect steward.debts("ana") == [] and steward.debts("beto") == []

  expect steward.offer(order("a"), ana) == :approved
  expect steward.debts("ana") == [] and steward.debts("beto") == [Debt { order: "a", amount: 20 }]
}

test "debts of both kinds are listed in the order of their pickups" {
  var steward = fleet(50)
  for id in ["c", "a", "b"] { _ = steward.report(event("ana", :pickup, id, 10)) }
  steward.cancel("b")
  steward.cancel("c")
  expect steward.offer(order("a"), beto) == :approved
  _ = steward.report(event("beto", :pickup, "a", 0))
  expect steward.debts("ana").map(debt => debt.order) == ["c", "a", "b"]
}

test "a repayment pays the debts in order, and lowers the cash only if it comes from there" {
  var steward = fleet(100)
  for id in ["c", "a", "b"] { steward.lose(id, 10) }
  expect steward.repay("r1", to_ana(4, :by_transfer)) == :counted
  expect steward.standing("ana").cash == 70
  expect steward.repay("r2", to_ana(13, :from_cash)) == :counted
  expect steward.standing("ana").cash == 57
  expect steward.debts("ana").map(debt => "{debt.order} {debt.repaid}/{debt.amount}")
    == ["c 10/10", "a 7/10", "b 0/10"]
}

test "a repayment's id is used once, and not by a refusal or a notice" {
  var steward = fleet(100)
  steward.lose("a", 30)
  _ = steward.report(event("ana", each(:deposit, :change), "r", 1))
  expect steward.repay("r", to_ana(31, :by_transfer)) fails :more_than_owed
  repayment = to_ana(30, :by_transfer)
  expect steward.repay("r", repayment) == :counted

  before = steward
  expect steward.repay("r", repayment) == :repeated
  expect steward.repay("r", Repayment { ..repayment, amount: 29 }) fails :conflict
  expect steward.repay("r", Repayment { ..repayment, way: :from_cash }) fails :conflict
  expect steward.repay("r", Repayment { ..repayment, courier: "beto" }) fails :conflict
  expect steward.repay("r", Repayment { ..repayment, courier: "carla" }) fails :unknown_courier
  expect steward.repay("s", to_ana(1, :by_transfer)) fails :more_than_owed
  expect steward == before
}

test "a repayment from cash leaves enough for a stop that comes after one over the limit" {
  var steward = fleet(100)
  steward.lose("a", 50)
  expect steward.offer(order("b", collection: 100), ana) == :approved
  expect steward.offer(order("c", purchase: 120, collection: 1, change: 10), ana) == :approved
  steward.set_terms("ana", Terms { low: 0, target: 0, high: 0, limit: 10 })
  expect steward.repay("r", to_ana(21, :from_cash)) fails :needs_cash
  expect steward.repay("r", to_ana(20, :from_cash)) == :counted
}

test "a repayment can't come from cash that the courier has yet to collect" {
  var steward = fleet(60)
  steward.lose("a", 50)
  expect steward.offer(order("b", collection: 100), ana) == :approved
  _ = steward.report(event("ana", :pickup, "b", 0))
  expect steward.repay("r", to_ana(11, :from_cash)) fails :needs_cash
  expect steward.repay("r", to_ana(10, :from_cash)) == :counted
  _ = steward.report(event("ana", :deposit, "n", 5))
  expect steward.repay("s", to_ana(40, :by_transfer)) == :counted
}

test "settling is refused on shift, and then with stops left, and that leaves the name unused" {
  var steward = fleet(50)
  expect steward.offer(order("a"), ana) == :approved
  expect steward.settle("ana", "sat") fails :on_shift
  steward.set_shift("ana", false)
  expect steward.settle("ana", "sat") fails :stops_left
  expect steward.settle("carla", "sat") fails :unknown_courier
  expect steward.statements("carla") fails :unknown_courier
  expect steward.statements("ana") == []
  steward.cancel("a")
  expect steward.settle("ana", "sat")
    == :made(Statement { name: "sat", opening_cash: 50, closing_cash: 50 })
}

test "each statement has just what was counted since the one before" {
  var steward = fleet(50)
  steward.set_shift("ana", false)
  for day in 0..3 {
    steward.lose("lost {day}", 100)
    _ = steward.report(event("ana", :handover, "sold {day}", 200))
    _ = steward.report(event("ana", :change, "n{day}", 7))
    _ = steward.report(event("ana", :deposit, "n{day}", 16))
    _ = steward.repay("t{day}", to_ana(10, :by_transfer))
    _ = steward.repay("c{day}", to_ana(5, :from_cash))
    expect steward.settle("ana", "day {day}") == :made(Statement {
      name: "day {day}",
      opening_cash: 50 + day,
      handovers: 200,
      change: 7,
      pickups: 100,
      deposits: 16,
      repaid_from_cash: 90,
      transfers: 10,
      closing_cash: 51 + day,
    })
  }

  expect steward.statements("ana").map(made => made.name) == ["day 0", "day 1", "day 2"]
  expect steward.statements("beto") == []
}

test "settling again under a name changes nothing, whatever has happened since" {
  var steward = going_home(10, 0)
  :made(statement) = steward.settle("ana", "sat") else panic("it's new")
  steward.lose("a", 4)
  steward.set_shift("ana", true)
  expect steward.offer(order("b"), ana) == :approved
  before = steward
  expect steward.settle("ana", "sat") == :repeated(statement)
  expect steward == before
}

test "settling may repay more at once than any one amount" {
  most = 1_000_000_000_000
  var steward = going_home(0, 0)
  for id in ["a", "b", "c"] { steward.lose(id, most) }
  for id in ["1", "2", "3", "4", "5"] { _ = steward.report(event("ana", :change, id, most)) }
  :made(statement) = steward.settle("ana", "sat") else panic("it's new")
  expect statement.repaid_from_cash == 2 * most and statement.still_owed == most
  expect steward.debts("ana").map(debt => Int(debt.repaid)) == [most, most, 0]
}

test "only what stands repaid from cash for that order is taken back, even past the limit" {
  var steward = fleet(260)
  for id in ["a", "b"] { steward.lose(id, 20) }
  expect steward.repay("r", to_ana(5, :by_transfer)) == :counted
  expect steward.repay("s", to_ana(25, :from_cash)) == :counted
  expect steward.take_back_repayment("t", from_ana(each("a", "b", "c"), 16)) fails :more_than_repaid
  expect steward.take_back_repayment("t", from_ana("a", 15)) == :counted
  expect steward.standing("ana").cash == 210
  expect steward.debts("ana").map(debt => Int(debt.repaid)) == [5, 10]
  expect steward.correct(correction(:pickup, "a", 20, 4)) fails :already_repaid
}

test "a reversal's id is used once, and its repayment's id stays used" {
  var steward = fleet(100)
  steward.lose("a", 30)
  expect steward.repay("r", to_ana(30, :from_cash)) == :counted
  reversal = from_ana("a", 10)
  expect steward.take_back_repayment("r", reversal) == :counted

  before = steward
  expect steward.repay("r", to_ana(30, :from_cash)) == :repeated
  expect steward.take_back_repayment("r", reversal) == :repeated
  other = each(from_ana("a", 21), from_ana("b", 10), Reversal { ..reversal, courier: "beto" })
  expect steward.take_back_repayment("r", other) fails :conflict
  expect steward.take_back_repayment("r", Reversal {
    ..reversal,
    courier: "carla",
  }) fails :unknown_courier

  expect steward == before
}

test "a pickup that was repaid can be undone altogether, and the snapshot still loads" {
  var steward = going_home(30, 30)
  _ = steward.settle("ana", "2027-01-09")
  expect steward.take_back_repayment("t", from_ana("lost", 30)) == :counted
  expect steward.correct(correction(:pickup, "lost", 30, 0)) == :counted
  expect not steward.take_back_report("ana", key(:pickup, "lost"))

  steward = Steward.load(steward.save())
  expect steward.take_back_repayment("t", from_ana("lost", 30)) == :repeated
  expect steward.settle("ana", "2027-01-10") == :made(Statement {
    name: "2027-01-10",
    opening_cash: 0,
    pickups: -30,
    repaid_from_cash: -30,
    closing_cash: 60,
  })
}

fn busy_fleet() -> Steward {
  var steward = fleet(100)
  steward.set_cash_points([bank(1)])
  _ = steward.offer(order("a", purchase: 30), ana)
  _ = steward.offer(order("b", collection: 30), beto)
  _ = steward.report(event("ana", :pickup, "a", 30))
  _ = steward.report(event("ana", :deposit, "n", 20))
  steward.cancel("a")
  steward
}

test "a restart forgets no notice, debt or order" {
  var steward = Steward.load(busy_fleet().save())
  expect steward == busy_fleet()
  expect steward.report(event("ana", :deposit, "n", 20)) == :repeated
  expect steward.debts("ana") == [Debt { order: "a", amount: 30 }]
  expect steward.offer(order("b"), ana) == :taken
}

test "a snapshot that's damaged or cut short is refused" {
  snapshot = busy_fleet().save()
  for at in 0..snapshot.size {
    var damaged = copy snapshot
    damaged[at] ^= 1
    expect Steward.load(damaged) fails :bad_snapshot
    expect Steward.load(snapshot[..at]) fails :bad_snapshot
  }
}

fn with_checksum(body: [u8]) -> List<u8> { concat([crc.crc32(0, body).be_bytes(), body]) }

test "a snapshot with a good checksum is refused if it doesn't hold a steward" {
  body = busy_fleet().save()[4..]
  expect Steward.load(with_checksum(body)) == busy_fleet()
  expect Steward.load(with_checksum(body[..each(0, body.size - 1)])) fails :bad_snapshot
  expect Steward.load(with_checksum(body + [0])) fails :bad_snapshot
}

test "a snapshot with a good checksum is refused if it contradicts itself" {
  var steward = fleet(50)
  _ = steward.offer(order("waiting"), ana)
  _ = steward.report(event("ana", :deposit, "notice", 10))
  steward.enroll("carla", usual_terms, 0x4567)
  steward.cancel("Waiting")
  var body = copy steward.save()[4..]
  expect Steward.load(with_checksum(body)) == steward

  // Carla's cash, the notice and the order are each saved more than once, and this changes just one
  // copy. Changing "Waiting" instead cancels the order that's on Ana's route.
  carla_cash = u16(0x4567).le_bytes()
  part = each(carla_cash[..], "notice".bytes, "waiting".bytes, "Waiting".bytes)
  at = body.find_bytes(part) else panic("it was saved")
  body[at] ^= 0x20
  expect Steward.load(with_checksum(body)) fails :bad_snapshot
}

test "a snapshot with a good checksum is refused if a statement doesn't add up" {
  var steward = going_home(0, 0)
  _ = steward.report(event("ana", :change, "n", 0x1100))
  _ = steward.report(event("ana", :change, "m", 0x2200))
  _ = steward.report(event("ana", :deposit, "n", 0x0100))
  expect steward.settle("ana", "sat") is :made(made) and made.change == 0x3300
  var body = copy steward.save()[4..]
  expect Steward.load(with_checksum(body)) == steward

  at = body.find_bytes(u16(0x3300).le_bytes()) else panic("it was saved")
  body[at] += 1
  expect Steward.load(with_checksum(body)) fails :bad_snapshot
}

test "a snapshot with a good checksum is refused if it has repaid more than a debt" {
  var steward = going_home(0, 0x3300)
  _ = steward.repay("r", to_ana(0x1000, :by_transfer))
  _ = steward.repay("s", to_ana(0x2200, :by_transfer))
  var body = copy steward.save()[4..]
  expect Steward.load(with_checksum(body)) == steward

  at = body.find_bytes(u16(0x3200).le_bytes()) else panic("it was saved")
  body[at + 1] += 2
  expect Steward.load(with_checksum(body)) fails :bad_snapshot
}
