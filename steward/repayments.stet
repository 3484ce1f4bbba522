// Repaying what couriers are owed, and reversing a repayment from their cash.

part of steward

// Money that dispatch means to pay a courier, against what they're owed.
pub data Repayment { courier: Text, amount: Pesos, way: Way } where amount > 0

// Whether all that was repaid for each order is within a debt for that order.
spec fn Steward.repays_only_debts(self) -> Bool {
  every id, courier in @couriers {
    every order: Text {
      repaid = courier.ledger.repaid_for(order).total()
      paid = courier.ledger.entries.get(EntryKey { kind: :pickup, reference: order }) else 0
      repaid == 0 or (repaid <= paid and @owes(id, order, paid))
    }
  }
}

// Counts a repayment against a courier's debts. Unlike a report, it comes before the money moves,
// and so it may be refused.
export fn Steward.repay(edit self, id: Str, repayment: Repayment) -> Receipt fails Problem {
  spec amount = repayment.amount

  // It's counted unless there's a reason not to, and the reason that's given is the first.
  claim if (old @couriers).get(repayment.courier) is some(before) {
    if (old @repayments).get(id) is some(earlier) {
      if earlier == repayment { succeeds and result is :repeated } else { fails :conflict }
    } else if amount > unpaid((old self).debts(repayment.courier)) {
      fails :more_than_owed
    } else if repayment.way is :from_cash
        and not is_never_short(before.ledger.cash - amount, before.stops) {
      fails :needs_cash
    } else {
      succeeds and result is :counted
    }
  } else {
    fails :unknown_courier
  }

  // It counts once, and wholly against the debts that were listed.
  claim if fails or result is :repeated {
    identical(self, old self)
  } else {
    (old @couriers).get(repayment.courier) is some(before)
      and @couriers.get(repayment.courier) is some(after)
      and after.ledger.has_repaid_since(before.ledger, amount, repayment.way)
      and after.has_paid_in_order(before, (old self).debts(repayment.courier), amount)
  }

  claim if succeeds { @repayments.get(id) == repayment }
  claim every other: Text {
    other == id or @repayments.get(other) == (old @repayments).get(other)
  }

  claim @changed_only(repayment.courier, old self)

  // No repayment makes a safe route unsafe.
  claim if (old @couriers).get(repayment.courier) is some(before)
      and is_safe(before.ledger.cash, before.stops, before.terms.limit) {
    @couriers.get(repayment.courier) is some(after)
      and is_safe(after.ledger.cash, after.stops, after.terms.limit)
  }

  if not @couriers.has(repayment.courier) { fail :unknown_courier }
  if @repayments.get(id) is some(earlier) {
    if earlier != repayment { fail :conflict }
    return :repeated
  }

  debts = @debts(repayment.courier)
  if repayment.amount > still_owed(debts) { fail :more_than_owed }

  edit courier = @couriers[repayment.courier]
  if repayment.way is :from_cash
      and not can_spare(courier.ledger.cash, courier.stops, repayment.amount) {
    fail :needs_cash
  }

  courier.repay(debts, repayment.amount, repayment.way)
  @repayments[id] = repayment
  :counted
}

// Money that was repaid from a courier's cash for an order, and that finance reverses.
pub data Reversal { courier: Text, order: Text, amount: Pesos } where amount > 0

// Reverses what was repaid from a courier's cash for an order. It's owed again, and is added to
// their cash, even past their limit.
export fn Steward.reverse_repayment(edit self, id: Str, reversal: Reversal) -> Receipt
    fails Problem {
  // It's counted unless there's a reason not to, and the reason that's given is the first.
  claim if (old @couriers).get(reversal.courier) is some(before) {
    if (old @reversals).get(id) is some(earlier) {
      if earlier == reversal { succeeds and result is :repeated } else { fails :conflict }
    } else if reversal.amount > (before.ledger.repaid.get(reversal.order)?.from_cash else 0) {
      fails :more_than_repaid
    } else if before.ledger.cash + reversal.amount > max_balance {
      fails :balance_out_of_range
    } else {
      succeeds and result is :counted
    }
  } else {
    fails :unknown_courier
  }

  // It counts once, and moves just that much from what was repaid for the order to their cash.
  claim if fails or result is :repeated {
    identical(self, old self)
  } else {
    (old @couriers).get(reversal.courier) is some(before)
      and @couriers.get(reversal.courier) is some(after)
      and after.ledger.has_reversed(before.ledger, reversal.order, reversal.amount)
  }

  // The courier isn't left with more to hand in and nothing to show for it: it's a debt of theirs.
  claim if succeeds and result is :counted and (old self).repays_only_debts() {
    @counted(reversal.courier, EntryKey { kind: :pickup, reference: reversal.order }) is some(paid)
      and @owes(reversal.courier, reversal.order, paid)
      and paid - @couriers[reversal.courier].ledger.repaid_for(reversal.order).total()
        >= reversal.amount
  }

  claim if succeeds { @reversals.get(id) == reversal }
  claim every other: Text {
    other == id or @reversals.get(other) == (old @reversals).get(other)
  }

  claim @changed_only(reversal.courier, old self)

  Reversal { courier, order, amount } = reversal
  edit found = @couriers.get(courier) else fail :unknown_courier
  if @reversals.get(id) is some(earlier) {
    if earlier != reversal { fail :conflict }
    return :repeated
  }

  if amount > found.ledger.repaid_for(order).from_cash { fail :more_than_repaid }
  found.ledger.reverse_repayment(order, amount) catch _ { fail :balance_out_of_range }
  @reversals[id] = reversal
  :counted
}
