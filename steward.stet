// Decides which couriers can take cash orders, and when they should deposit or collect change.

// A panic would cost the dispatch service every courier's state.
must not panic

part steward/couriers
part steward/orders
part steward/advice
part steward/reports
part steward/corrections
part steward/taking_back

import bytes { Bytes }
import crc
import ./src/courier { Courier, Debt, still_owed, unpaid }
import ./src/errands { Advice, CashPoint }
import ./src/ledger { EntryKey, EntryKind, Way, effect }
import ./src/money { Balance, Pesos, max_balance }
import ./src/orders { Order, Placement }
import ./src/places { Place }
import ./src/route {
  Breach, Stop, can_spare, cash_after, first_breach, is_countable, is_never_short, is_safe, project,
}
import ./src/statements { Statement }
import ./src/terms { Terms }

// A call that fails has changed nothing.
pub type Problem =
  | unknown_courier
  | already_enrolled
  // The placement puts the handover before the pickup.
  | bad_placement
  // The same event or repayment was counted before, with another amount, courier, way or order.
  // For a correction, the amount on record isn't the one that it names.
  | conflict
  | balance_out_of_range
  | not_theirs
  // The courier has already picked the order up or handed it over.
  | already_started
  | bad_snapshot
  | more_than_owed
  // A repayment from cash would leave the courier below zero, or short at one of their stops.
  | needs_cash
  | on_shift
  | stops_left
  | no_such_report
  // A correction would take a pickup below what stands repaid for its order.
  | already_repaid
  // A report has to be corrected to zero before it's taken back.
  | not_zero
  // Taking a report back would withdraw its order, and so take a debt off another courier's list.
  | would_lose_debt
  // It's more than stands repaid from cash for that order.
  | more_than_repaid
  // The opening cash is on a statement, which can't change.
  | already_settled

// Money that dispatch means to pay a courier, against what they're owed.
pub data Repayment { courier: Text, amount: Pesos, way: Way } where amount > 0

// Money that was repaid from a courier's cash for an order, and that finance takes back.
pub data Reversal { courier: Text, order: Text, amount: Pesos } where amount > 0

pub type Receipt =
  | counted
  // It was counted, but the stop wasn't on the courier's route.
  | unplanned
  // It had been counted before, and nothing changed.
  | repeated

// A caller can't get at the statement without seeing whether anything was settled.
pub type Settlement =
  | made(Statement)
  // The courier has a statement of that name already, and nothing changed.
  | repeated(Statement)

pub type Steward {
  couriers: Map<Text, Courier>,
  // The courier that each order was approved for.
  holders: Map<Text, Text>,
  // The courier that each notice of a deposit or of change was counted for.
  notices: Map<EntryKey, Text>,
  canceled: Set<Text>,
  cash_points: List<CashPoint>,
  // Each repayment that was counted, by its id.
  repayments: Map<Text, Repayment> = Map(),
  // Each time that a repayment was taken back, by its own id.
  reversals: Map<Text, Reversal> = Map(),
}
  // No notice is in two couriers' cash.
  claim every id, courier in @couriers {
    every key, _ in courier.ledger.entries {
      if key.kind is :deposit | :change { @notices.get(key) == id }
    }
  }

  // An order's stops are on one route at most, and on none once it's canceled.
  claim every id, courier in @couriers {
    every stop in courier.stops {
      @holders.get(stop.order) == id and not @canceled.has(stop.order)
    }
  }

  // A cancellation is never undone.
  claim every method {
    every order in old @canceled { @canceled.has(order) }
  }

  // Nothing that was counted is forgotten, unless it's taken back.
  claim every method except [take_back_report] {
    every id, before in old @couriers {
      @couriers.get(id) is some(after)
        and every key, _ in before.ledger.entries { after.ledger.entries.has(key) }
    }
  }

  // Only a correction changes an amount that's still counted.
  claim every method except [correct, take_back_report] {
    every id, before in old @couriers {
      @couriers.get(id) is some(after)
        and every key, amount in before.ledger.entries { after.ledger.entries.get(key) == amount }
    }
  }

  // Only a correction changes a debt's amount, or takes it away.
  claim every method except [correct] {
    every courier: Text, order: Text, amount: Pesos {
      if (old self).owes(courier, order, amount) { @owes(courier, order, amount) }
    }
  }

  // No courier is repaid more for an order than they're owed for it.
  claim every method {
    if (old self).repays_only_debts() { @repays_only_debts() }
  }

  // What has been repaid for an order stays with it, unless it's taken back.
  claim every method except [take_back_repayment] {
    every id, before in old @couriers {
      @couriers.get(id) is some(after) and every order: Text {
        after.ledger.repaid_for(order) >= before.ledger.repaid_for(order)
      }
    }
  }

  // A transfer is final.
  claim every method {
    every id, before in old @couriers {
      @couriers.get(id) is some(after) and after.ledger.keeps_transfers(before.ledger)
    }
  }

  // Only settling adds a statement, and none is ever changed.
  claim every method except [settle] {
    every id, before in old @couriers {
      @couriers.get(id) is some(after) and after.ledger.statements == before.ledger.statements
    }
  }

  // Only `repay` uses up a repayment's id.
  claim every method except [repay] { identical(@repayments, old @repayments) }

  // Only `take_back_repayment` uses up a reversal's id.
  claim every method except [take_back_repayment] { identical(@reversals, old @reversals) }

  // No other call touches a courier's cash, or what it's made of.
  claim every method except [
    report,
    correct,
    correct_opening_cash,
    take_back_report,
    repay,
    take_back_repayment,
    settle,
  ] {
    every id, before in old @couriers {
      @couriers.get(id) is some(after) and identical(after.ledger, before.ledger)
    }
  }

  // Only `correct_opening_cash` changes what a courier started with.
  claim every method except [correct_opening_cash] {
    every id, before in old @couriers {
      @couriers.get(id) is some(after) and after.ledger.opening_cash == before.ledger.opening_cash
    }
  }

  // Only `set_terms` changes a courier's terms.
  claim every method except [set_terms] {
    every id, before in old @couriers {
      @couriers.get(id) is some(after) and after.terms == before.terms
    }
  }

  // Only `set_shift` starts or ends a shift.
  claim every method except [set_shift] {
    every id, before in old @couriers {
      @couriers.get(id) is some(after) and after.is_on_shift == before.is_on_shift
    }
  }

  // Only `cancel` makes an order canceled.
  claim every method except [cancel] { identical(@canceled, old @canceled) }

  // No other call touches a route, or changes who has an order.
  claim every method except [offer, report, take_back_report, cancel, withdraw] {
    every id, before in old @couriers {
      @couriers.get(id) is some(after) and after.stops == before.stops
    }
  }

  claim every method except [offer, take_back_report, withdraw] {
    identical(@holders, old @holders)
  }

  // No approval overlooks a stop that's still to come, or counts on one that won't be made. This
  // isn't a claim on the state, because `load` would have to test that for every order ever given.
  claim every method {
    if (old self).has_true_routes() { @has_true_routes() }
  }

  // Only `enroll` adds a courier.
  claim every method except [enroll] {
    every id, _ in @couriers { (old @couriers).has(id) }
  }

  // Only `set_cash_points` changes where a courier may be sent.
  claim every method except [set_cash_points] { @cash_points == old @cash_points }

  // Only a report uses up a notice's id, and only taking it back frees one.
  claim every method except [report, take_back_report] { identical(@notices, old @notices) }

  // A call that fails has changed nothing.
  claim every method {
    if fails { identical(self, old self) }
  }

Steward is Bytes

// Whether a courier paid this much for an order that's canceled, or that's another courier's who
// has reported one of its stops.
spec fn Steward.owes(self, courier: Str, order: Str, amount: Int) -> Bool {
  pickup = EntryKey { kind: :pickup, reference: order }
  handover = EntryKey { kind: :handover, reference: order }
  is_started_by_another = @holders.get(order) is some(holder)
    and holder != courier
    and (@counted(holder, pickup) is not none or @counted(holder, handover) is not none)
  amount > 0
    and @counted(courier, pickup) == amount
    and (@canceled.has(order) or is_started_by_another)
}

// Whether all that was repaid for each order is within a debt for that order.
spec fn Steward.repays_only_debts(self) -> Bool {
  every id, courier in @couriers {
    every order: Text {
      repaid = courier.ledger.repaid_for(order)
      paid = courier.ledger.entries.get(EntryKey { kind: :pickup, reference: order }) else 0
      repaid == 0 or (repaid <= paid and @owes(id, order, paid))
    }
  }
}

// Whether every courier but this one is just as they were, or still isn't enrolled.
spec fn Steward.changed_only(self, courier: Str, before: Steward) -> Bool {
  every other: Text {
    other == courier or identical(@couriers.get(other), before.couriers.get(other))
  }
}

export fn Steward.new() -> Steward {
  claim result.couriers.is_empty() and result.holders.is_empty() and result.notices.is_empty()
  claim result.canceled.is_empty() and result.cash_points.is_empty()
  claim result.repayments.is_empty() and result.reversals.is_empty()
  claim result.has_true_routes() and result.repays_only_debts()

  Steward { couriers: Map(), holders: Map(), notices: Map(), canceled: Set(), cash_points: [] }
}

// Whether an order is canceled, or another courier has it and has started it. Until then, dispatch
// could still give it to this one.
fn Steward.is_lost_to(self, courier: Str, order: Str) -> Bool {
  if @canceled.has(order) { return true }
  holder = @holders.get(order) else return false
  holder != courier and @couriers.get(holder) is some(other) and other.has_started(order)
}

// What a courier fronted for orders that are lost to them, in the order that the pickups were
// reported.
export fn Steward.debts(self, courier: Str) -> List<Debt> fails Problem {
  claim fails == not @couriers.has(courier)
  claim if succeeds {
    every order: Text, amount: Pesos {
      is_owed = @owes(courier, order, amount)
      result.count(debt => debt.order == order and debt.amount == amount)
        == if is_owed { 1 } else { 0 }
    }
  }

  claim if succeeds {
    every debt in result {
      debt.repaid == @couriers[courier].ledger.repaid_for(debt.order)
    }
  }

  found = @couriers.get(courier) else fail :unknown_courier
  found.debts(order => @is_lost_to(courier, order))
}

// Counts a repayment against a courier's debts. Unlike a report, it comes before the money moves,
// and so it may be refused.
export fn Steward.repay(edit self, id: Str, repayment: Repayment) -> Receipt fails Problem {
  spec amount = repayment.amount

  // It's counted unless there's a reason not to, and the reason that's given is the first.
  claim if (old @couriers).get(repayment.courier) is some(before) {
    if (old @repayments).get(id) is some(earlier) {
      if earlier == repayment { succeeds and result is :repeated } else { fails :conflict }
    } else if amount > unpaid((old self).debts(repayment.courier)) {
      fails :more_than_owed
    } else if repayment.way is :from_cash
        and not is_never_short(before.ledger.cash - amount, before.stops) {
      fails :needs_cash
    } else {
      succeeds and result is :counted
    }
  } else {
    fails :unknown_courier
  }

  // It counts once, and wholly against the debts that were listed.
  claim if fails or result is :repeated {
    identical(self, old self)
  } else {
    (old @couriers).get(repayment.courier) is some(before)
      and @couriers.get(repayment.courier) is some(after)
      and after.ledger.has_repaid_since(before.ledger, amount, repayment.way)
      and after.has_paid_in_order(before, (old self).debts(repayment.courier), amount)
  }

  claim if succeeds { @repayments.get(id) == repayment }
  claim every other: Text {
    other == id or @repayments.get(other) == (old @repayments).get(other)
  }

  claim @changed_only(repayment.courier, old self)

  // No repayment makes a safe route unsafe.
  claim if (old @couriers).get(repayment.courier) is some(before)
      and is_safe(before.ledger.cash, before.stops, before.terms.limit) {
    @couriers.get(repayment.courier) is some(after)
      and is_safe(after.ledger.cash, after.stops, after.terms.limit)
  }

  if not @couriers.has(repayment.courier) { fail :unknown_courier }
  if @repayments.get(id) is some(earlier) {
    if earlier != repayment { fail :conflict }
    return :repeated
  }

  debts = @debts(repayment.courier)
  if repayment.amount > still_owed(debts) { fail :more_than_owed }

  edit courier = @couriers[repayment.courier]
  if repayment.way is :from_cash
      and not can_spare(courier.ledger.cash, courier.stops, repayment.amount) {
    fail :needs_cash
  }

  courier.repay(debts, repayment.amount, repayment.way)
  @repayments[id] = repayment
  :counted
}

// Takes back what was repaid from a courier's cash for an order. It's owed again, and is added to
// their cash, even past their limit.
export fn Steward.take_back_repayment(edit self, id: Str, reversal: Reversal) -> Receipt
    fails Problem {
  // It's counted unless there's a reason not to, and the reason that's given is the first.
  claim if (old @couriers).get(reversal.courier) is some(before) {
    if (old @reversals).get(id) is some(earlier) {
      if earlier == reversal { succeeds and result is :repeated } else { fails :conflict }
    } else if reversal.amount > (before.ledger.repaid.get(reversal.order)?.from_cash else 0) {
      fails :more_than_repaid
    } else if before.ledger.cash + reversal.amount > max_balance {
      fails :balance_out_of_range
    } else {
      succeeds and result is :counted
    }
  } else {
    fails :unknown_courier
  }

  // It counts once, and moves just that much from what was repaid for the order to their cash.
  claim if fails or result is :repeated {
    identical(self, old self)
  } else {
    (old @couriers).get(reversal.courier) is some(before)
      and @couriers.get(reversal.courier) is some(after)
      and after.ledger.has_taken_back(before.ledger, reversal.order, reversal.amount)
  }

  // The courier isn't left with more to hand in and nothing to show for it: it's a debt of theirs.
  claim if succeeds and result is :counted and (old self).repays_only_debts() {
    @counted(reversal.courier, EntryKey { kind: :pickup, reference: reversal.order }) is some(paid)
      and @owes(reversal.courier, reversal.order, paid)
      and paid - @couriers[reversal.courier].ledger.repaid_for(reversal.order) >= reversal.amount
  }

  claim if succeeds { @reversals.get(id) == reversal }
  claim every other: Text {
    other == id or @reversals.get(other) == (old @reversals).get(other)
  }

  claim @changed_only(reversal.courier, old self)

  Reversal { courier, order, amount } = reversal
  edit found = @couriers.get(courier) else fail :unknown_courier
  if @reversals.get(id) is some(earlier) {
    if earlier != reversal { fail :conflict }
    return :repeated
  }

  if amount > found.ledger.repaid_by_way(order).from_cash { fail :more_than_repaid }
  if not found.ledger.take_back(order, amount) { fail :balance_out_of_range }
  @reversals[id] = reversal
  :counted
}

// Repays what a courier's cash covers of their debts, and returns a statement of everything since
// their last. A name that they have used gives the statement that it gave then, as a repeat.
export fn Steward.settle(edit self, courier: Str, name: Str) -> Settlement fails Problem {
  claim if (old @couriers).get(courier) is some(before) {
    debts = (old self).debts(courier)
    if before.ledger.statements.first_where(made => made.name == name) is some(made) {
      succeeds and result == :repeated(made) and identical(self, old self)
    } else if before.is_on_shift {
      fails :on_shift
    } else if not before.stops.is_empty() {
      fails :stops_left
    } else if not before.can_be_stated(debts) {
      fails :balance_out_of_range
    } else {
      succeeds
        and result is :made(made)
        and made.name == name
        and @couriers[courier].is_settled(before, debts, made)
    }
  } else {
    fails :unknown_courier
  }

  claim @changed_only(courier, old self)

  // Nobody is told that a courier was settled with, unless that left a statement of the cash they
  // have now.
  claim if succeeds and result is :made(made) {
    @couriers[courier].ledger.statements == (old @couriers)[courier].ledger.statements + [made]
      and made.closing_cash == @couriers[courier].ledger.cash
  }

  // It never takes cash below zero, or any from a courier who has a stop left.
  claim if (old @couriers).get(courier) is some(before) {
    @couriers.get(courier) is some(after)
      and (after.ledger.cash == before.ledger.cash
        or (after.ledger.cash >= 0 and after.stops.is_empty()))
  }

  found = @couriers.get(courier) else fail :unknown_courier
  if found.ledger.statements.first_where(made => made.name == name) is some(made) {
    return :repeated(made)
  }

  if found.is_on_shift { fail :on_shift }
  if not found.stops.is_empty() { fail :stops_left }

  debts = @debts(courier)
  statement = @couriers[courier].settle(name, debts) else fail :balance_out_of_range
  :made(statement)
}

// A courier's statements, oldest first.
export fn Steward.statements(self, courier: Str) -> List<Statement> fails Problem {
  claim fails == not @couriers.has(courier)
  claim if succeeds { result == @couriers[courier].ledger.statements }

  found = @couriers.get(courier) else fail :unknown_courier
  found.ledger.statements
}

// The whole state, for the dispatch service to store. It begins with a checksum, since a damaged
// amount could otherwise load as a different one.
export fn Steward.save(self) -> List<u8> {
  claim Steward.load(result) == self
  claim if @has_true_routes() { Steward.load(result).has_true_routes() }

  body = bytes.encode(self)
  concat([crc.crc32(0, body).be_bytes(), body])
}

export fn Steward.load(snapshot: [u8]) -> Steward fails Problem {
  checksum = snapshot.be32(0) else fail :bad_snapshot
  body = snapshot[4..]
  if crc.crc32(0, body) != checksum { fail :bad_snapshot }
  bytes.try_decode<Steward>(body) else fail :bad_snapshot
}
