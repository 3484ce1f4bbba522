// One courier's terms, shift, cash and route, with their debts and how those are repaid and
// settled.

import ./ledger { EntryKey, Figure, Ledger, Statement, Way, fits, pickup_key }
import ./money { Balance, Pesos }
import ./orders { Order, Placement }
import ./route { Stop, StopId, cash_after, first_breach, is_countable, is_safe, project }
import ./terms { Terms }

pub data Courier { terms: Terms, ledger: Ledger, stops: List<Stop>, is_on_shift: Bool = true }

pub fn Courier.new(terms: Terms, cash: Pesos) -> Courier {
  Courier { terms, ledger: Ledger.new(cash), stops: [] }
}

// How far above their target the courier will end their route. Returns none if that's too large to
// count.
pub fn Courier.surplus(self) -> Int? {
  claim (result is not none) == is_countable(@ledger.cash, @stops)
  claim if result is some(surplus) { surplus == cash_after(@ledger.cash, @stops) - @terms.target }

  projected = try project(@ledger.cash, @stops)
  projected[@stops.size] - @terms.target
}

// The terms that advice has to meet. Off shift and with a safe route, there's just one right amount
// to end it with: the cash after the last stop, brought to between zero and what may be held back.
pub spec fn Courier.terms_to_meet(self, owed: Int) -> Terms {
  if @is_on_shift or not is_safe(@ledger.cash, @stops, @terms.limit) { return @terms }
  kept = max(0, min(cash_after(@ledger.cash, @stops), min(owed, @terms.limit)))
  Terms { low: kept, target: kept, high: kept, limit: @terms.limit }
}

// The terms that advice goes by once the courier's shift has ended. An unsafe stop still comes
// first. Otherwise they may end their route with anything from zero to what they may hold back.
pub fn Courier.off_shift_terms(self, owed: i128) -> Terms {
  require owed >= 0

  if first_breach(@ledger.cash, @stops, @terms.limit) is not none { return @terms }
  held_back = Int(min(owed, @terms.limit))

  // A safe route ends at zero or above, so only a courier with no stops has anything to collect.
  target = if @stops.is_empty() and @ledger.cash < 0 { 0 } else { held_back }
  Terms { low: 0, target, high: held_back, limit: @terms.limit }
}

// Whether a position is just before the named stop, or is the route's end if none is named.
spec fn Courier.is_just_before(self, at: Int, next: StopId?) -> Bool {
  0 <= at <= @stops.size
    and (@stops.get(at)?.order, @stops.get(at)?.kind) == (next?.order, next?.kind)
}

// Where a placement's pickup and handover go on the route now. Returns none if it names a stop that
// isn't on the route.
pub fn Courier.locate(self, placement: Placement?) -> (Size, Size)? {
  spec wanted = placement else Placement {}

  claim if result is some((first, second)) {
    @is_just_before(first, wanted.pickup_before) and @is_just_before(second, wanted.handover_before)
  } else {
    (every at in 0..=@stops.size { not @is_just_before(at, wanted.pickup_before) })
      or every at in 0..=@stops.size { not @is_just_before(at, wanted.handover_before) }
  }

  named = placement else return (@stops.size, @stops.size)
  (try @position_before(named.pickup_before), try @position_before(named.handover_before))
}

fn Courier.position_before(self, next: StopId?) -> Size? {
  id = next else return @stops.size
  @stops.find_where(stop => stop.is_named(id))
}

// The route with an order added, at its end if there's no placement. Returns none if the placement
// isn't on the route, or has the handover first.
pub fn Courier.route_with(self, order: Order, placement: Placement?) -> List<Stop>? {
  claim if @locate(placement) is some((first, second)) and first <= second {
    result is some(route)
      and route
        == @stops[..first]
          + @unless_reported(order.pickup())
          + @stops[first..second]
          + @unless_reported(order.handover())
          + @stops[second..]
  } else {
    result is none
  }

  (pickup_at, handover_at) = try @locate(placement)
  if handover_at < pickup_at { return none }

  var stops = @stops
  pickup = order.pickup()
  handover = order.handover()
  if not @has_made(handover) { stops.insert(handover_at, handover) }
  if not @has_made(pickup) { stops.insert(pickup_at, pickup) }
  stops
}

// A stop's report may come before its offer. Its money is then in the cash already, and no later
// report would take it off the route.
fn Courier.has_made(self, stop: Stop) -> Bool { @ledger.entries.has(stop.key()) }

spec fn Courier.unless_reported(self, stop: Stop) -> [Stop] {
  if @ledger.entries.has(stop.key()) { [] } else { [stop] }
}

// Takes a stop off the route, wherever it is, since couriers don't always keep to the plan. Returns
// false if it wasn't there.
pub fn Courier.complete_stop(edit self, key: EntryKey) -> Bool {
  at = @stops.find_where(stop => stop.key() == key) else return false
  _ = @stops.remove(at)
  true
}

pub fn Courier.drop_order(edit self, order: Str) {
  claim every key: EntryKey {
    @stops.count(stop => stop.is_made_by(key))
      == if key.reference == order { 0 } else { (old @stops).count(stop => stop.is_made_by(key)) }
  }

  @stops.retain(stop => stop.order != order)
}

pub fn Courier.has_started(self, order: Str) -> Bool {
  @ledger.entries.has(pickup_key(order))
    or @ledger.entries.has(EntryKey { kind: :handover, reference: order })
}

pub fn Courier.has_paid_for(self, order: Str) -> Bool {
  @ledger.entries.get(pickup_key(order)) is some(paid) and paid > 0
}

// Money that a courier fronted for an order that was canceled, or that another courier has and has
// started. The amount stays whole, however much of it is repaid.
pub data Debt { order: Text, amount: Pesos, repaid: Pesos = 0 } where repaid <= amount

pub spec fn unpaid(debts: [Debt]) -> Int { debts.sum(debt => debt.amount - debt.repaid) }

// Each debt fits in an Int, but there's no limit to how many there are.
pub fn still_owed(debts: [Debt]) -> i128 {
  claim result == unpaid(debts) and result >= 0

  var total = i128(0)
  for debt in debts { total += debt.amount - debt.repaid }
  total
}

spec fn Courier.has_paid(self, order: Str, amount: Int) -> Bool {
  amount > 0 and @ledger.entries.get(pickup_key(order)) == amount
}

// Whether each of these debts is for another order, and has the amounts that are in the ledger.
spec fn Courier.agrees_with(self, debts: [Debt]) -> Bool {
  (every j in 0..debts.size, i in 0..j { debts[i].order != debts[j].order })
    and every debt in debts {
      @has_paid(debt.order, debt.amount) and debt.repaid == @ledger.repaid_for(debt.order).total()
    }
}

// What the courier paid for the orders that `is_lost` picks. Debts are worked out and not stored,
// so it doesn't matter whether the pickup was reported before its order was lost, or after.
pub fn Courier.debts(self, is_lost: pure fn(Str) -> Bool) -> List<Debt> {
  claim @agrees_with(result) and every debt in result { is_lost(debt.order) }
  claim every order: Text, amount: Pesos {
    result.count(debt => debt.order == order and debt.amount == amount)
      == if @has_paid(order, amount) and is_lost(order) { 1 } else { 0 }
  }

  var debts = List<Debt>()
  for key, paid in @ledger.entries {
    invariant @agrees_with(debts)
    invariant every debt in debts {
      is_lost(debt.order) and not _rest.has(pickup_key(debt.order))
    }

    invariant every order: Text, amount: Pesos {
      is_listed = @has_paid(order, amount) and is_lost(order) and not _rest.has(pickup_key(order))
      debts.count(debt => debt.order == order and debt.amount == amount)
        == if is_listed { 1 } else { 0 }
    }

    if key.kind is :pickup and paid > 0 and is_lost(key.reference) {
      repaid = @ledger.repaid_for(key.reference).total()
      debts.push(Debt { order: key.reference, amount: paid, repaid })
    }
  }

  debts
}

// Whether each debt has been paid what it lacked, out of what those before it left of the amount,
// and no other order has been paid anything.
pub spec fn Courier.has_paid_in_order(self, before: Courier, debts: [Debt], amount: Int) -> Bool {
  (every i, debt in debts {
    @ledger.repaid_for(debt.order).total()
      == min(debt.amount, debt.repaid + max(0, amount - unpaid(debts[..i])))
  })
    and every order: Text {
      @ledger.repaid.get(order) == before.ledger.repaid.get(order)
        or any debt in debts { debt.order == order }
    }
}

// Pays the courier's debts in the order that they're listed, the last perhaps in part.
pub fn Courier.repay(edit self, debts: [Debt], amount: Balance, way: Way) {
  proved require @agrees_with(debts) and 0 <= amount <= unpaid(debts)
  proved require way is :by_transfer or amount <= max(@ledger.cash, 0)
  claim @ledger.has_repaid_since(old @ledger, amount, way)
  claim @has_paid_in_order(old self, debts, amount)
  claim every order: Text {
    @ledger.repaid_for(order).total() >= (old @ledger).repaid_for(order).total()
  }

  claim @ledger.keeps_transfers(old @ledger)
  claim identical(self, Courier { ..old self, ledger: @ledger })
  claim @ledger.statements == old @ledger.statements

  var left = amount
  for at, debt in debts {
    invariant left == max(0, amount - unpaid(debts[..at])) and left <= amount
    invariant @ledger.has_repaid_since(old @ledger, amount - left, way)
    invariant @has_paid_in_order(old self, debts[..at], amount)
    invariant every i in at..debts.size {
      @ledger.repaid_for(debts[i].order).total() == debts[i].repaid
    }

    invariant every order: Text {
      @ledger.repaid_for(order).total() >= (old @ledger).repaid_for(order).total()
    }

    invariant @ledger.keeps_transfers(old @ledger)
    invariant @ledger.statements == old @ledger.statements

    part = min(left, debt.amount - debt.repaid)
    if part > 0 {
      @ledger.repay(debt.order, part, way)
      left -= part
    }
  }
}

// As much of these debts as the courier's cash covers.
spec fn Courier.covers(self, debts: [Debt]) -> Int { max(0, min(@ledger.cash, unpaid(debts))) }

// Whether each figure of the statement that settling would make fits in an Int.
pub spec fn Courier.can_be_stated(self, debts: [Debt]) -> Bool {
  fits(unpaid(debts) - @covers(debts))
    and every figure: Figure { fits(@ledger.due(figure, @covers(debts))) }
}

// Whether this is an earlier courier, who had these debts, after being settled with.
pub spec fn Courier.is_settled(self, before: Courier, debts: [Debt], statement: Statement) -> Bool {
  covered = before.covers(debts)
  @ledger.has_repaid_since(before.ledger, covered, :from_cash)
    and @has_paid_in_order(before, debts, covered)
    and @ledger.statements == before.ledger.statements + [statement]
    and statement.closing_cash == @ledger.cash
    and statement.still_owed == unpaid(debts) - covered
    // Nothing that was counted is missed, or is on two statements.
    and every figure: Figure { @ledger.all_stated(figure) == @ledger.all_counted(figure) }
}

// Repays as much of the courier's debts as their cash covers, and adds a statement. Returns none,
// and changes nothing, if one of its figures would be too large to count.
pub fn Courier.settle(edit self, name: Str, debts: [Debt]) -> Statement? {
  proved require @agrees_with(debts)
  claim (result is not none) == (old self).can_be_stated(debts)
  claim if result is some(statement) {
    statement.name == name and @is_settled(old self, debts, statement)
  } else {
    identical(self, old self)
  }

  owed = still_owed(debts)
  covered = Int(min(owed, max(@ledger.cash, 0)))
  statement = try @ledger.draft(name, covered, owed - covered)
  @repay(debts, covered, :from_cash)
  @ledger.add_statement(statement)
  statement
}
