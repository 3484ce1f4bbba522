// Correcting a mistyped amount, in a report or in the cash that a courier was enrolled with.

part of steward

// Names one of a courier's reports, the amount that's on record for it, and the right amount.
pub data Correction {
  kind: EntryKind,
  courier: Text,
  reference: Text,
  recorded: Pesos,
  right: Pesos,
}

// Gives a report its right amount, even if that takes the courier out of bounds. Debts and the next
// statement are worked out from the reports, and so they follow.
export fn Steward.correct(edit self, correction: Correction) -> Receipt fails Problem {
  spec key = EntryKey { kind: correction.kind, reference: correction.reference }

  // It's counted unless there's a reason not to, and the reason that's given is the first.
  claim if (old @couriers).get(correction.courier) is some(before) {
    cash = before.ledger.cash + effect(key.kind, correction.right - correction.recorded)
    on_record = before.ledger.entries.get(key)
    if on_record is none {
      fails :no_such_report
    } else if on_record == correction.right {
      succeeds and result is :repeated
    } else if on_record != correction.recorded {
      fails :conflict
    } else if key.kind is :pickup
        and correction.right < before.ledger.repaid_for(key.reference).total() {
      fails :already_repaid
    } else if not -max_balance <= cash <= max_balance {
      fails :balance_out_of_range
    } else {
      succeeds and result is :counted and @couriers[correction.courier].ledger.cash == cash
    }
  } else {
    fails :unknown_courier
  }

  // It leaves the right amount on record, so sending it again is a repeat, which changes nothing.
  claim if fails or result is :repeated {
    identical(self, old self)
  } else {
    (old @couriers).get(correction.courier) is some(before)
      and @couriers.get(correction.courier) is some(after)
      and after.ledger.is_corrected(before.ledger, key, correction.right)
  }

  claim @changed_only(correction.courier, old self)

  // Nobody gains or loses a debt by it, unless it's that debt's own pickup that's corrected.
  claim every id: Text, order: Text, paid: Pesos {
    (id == correction.courier and key == EntryKey { kind: :pickup, reference: order })
      or @owes(id, order, paid) == (old self).owes(id, order, paid)
  }

  // A corrected debt is still owed, unless nothing was paid.
  claim if succeeds
      and key.kind is :pickup
      and correction.right > 0
      and (old self).owes(correction.courier, key.reference, correction.recorded) {
    @owes(correction.courier, key.reference, correction.right)
  }

  Correction { kind, courier, reference, recorded, right } = correction
  event = EntryKey { kind, reference }
  edit found = @couriers.get(courier) else fail :unknown_courier
  amount = found.ledger.entries.get(event) else fail :no_such_report
  if amount == right { return :repeated }
  if amount != recorded { fail :conflict }

  // Nobody may be repaid more than they're owed, so the repayment has to be reversed first.
  if kind is :pickup and right < found.ledger.repaid_for(reference).total() { fail :already_repaid }
  found.ledger.correct(event, right) catch _ { fail :balance_out_of_range }
  :counted
}

// Changes the cash that a courier was enrolled with from the amount on record to the right one,
// even if that takes them out of bounds.
export fn Steward.correct_opening_cash(
  edit self,
  courier: Str,
  recorded: Pesos,
  right: Pesos,
) -> Receipt fails Problem {
  // It's counted unless there's a reason not to, and the reason that's given is the first.
  claim if (old @couriers).get(courier) is some(before) {
    cash = before.ledger.cash + right - recorded
    if before.ledger.opening_cash == right {
      succeeds and result is :repeated
    } else if before.ledger.opening_cash != recorded {
      fails :conflict
    } else if not before.ledger.statements.is_empty() {
      fails :already_settled
    } else if not -max_balance <= cash <= max_balance {
      fails :balance_out_of_range
    } else {
      succeeds and result is :counted and @couriers[courier].ledger.cash == cash
    }
  } else {
    fails :unknown_courier
  }

  // It leaves the right amount on record, and changes no report or repayment.
  claim if fails or result is :repeated {
    identical(self, old self)
  } else {
    (old @couriers).get(courier) is some(before)
      and @couriers.get(courier) is some(after)
      and after.ledger.opening_cash == right
      and identical(after.ledger.entries, before.ledger.entries)
      and identical(after.ledger.repaid, before.ledger.repaid)
  }

  claim @changed_only(courier, old self)

  edit found = @couriers.get(courier) else fail :unknown_courier
  if found.ledger.opening_cash == right { return :repeated }
  if found.ledger.opening_cash != recorded { fail :conflict }
  if not found.ledger.statements.is_empty() { fail :already_settled }
  found.ledger.correct_opening_cash(right) catch _ { fail :balance_out_of_range }
  :counted
}
