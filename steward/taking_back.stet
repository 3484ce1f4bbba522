// Taking back a report that shouldn't have been made, such as one against the wrong order.

part of steward

// Whether a report is for a stop of an order that this courier has, and that isn't canceled.
spec fn Steward.is_own_stop(self, courier: Str, key: EntryKey) -> Bool {
  key.kind is :pickup | :handover
    and @holders.get(key.reference) == courier
    and not @canceled.has(key.reference)
}

// Whether any courier has a debt for an order.
spec fn Steward.owes_anyone(self, order: Str) -> Bool {
  any id, _ in @couriers {
    @counted(id, EntryKey { kind: :pickup, reference: order }) is some(paid)
      and @owes(id, order, paid)
  }
}

// Takes back a report whose amount is zero. If it was for a stop of the courier's own order, which
// isn't canceled, that's withdrawn, since the stop's place and planned amount are gone. Returns
// whether it was.
export fn Steward.take_back_report(edit self, courier: Str, key: EntryKey) -> Bool fails Problem {
  spec withdraws = (old self).is_own_stop(courier, key)

  // It's done unless there's a reason not to, and the reason that's given is the first.
  claim if not (old @couriers).has(courier) {
    fails :unknown_courier
  } else if (old self).counted(courier, key) is none {
    fails :no_such_report
  } else if (old self).counted(courier, key) != 0 {
    fails :not_zero
  } else if withdraws and (old self).owes_anyone(key.reference) {
    fails :would_lose_debt
  } else {
    succeeds and result == withdraws
  }

  // The report is gone, the cash is as it was, and the route loses just a withdrawn order's stops.
  claim if succeeds {
    (old @couriers).get(courier) is some(before)
      and @couriers.get(courier) is some(after)
      and after.ledger.has_taken_back(before.ledger, key)
      and after.stops
        == if withdraws {
          before.stops.filter(stop => stop.order != key.reference)
        } else {
          before.stops
        }
  }

  // It frees its own notice's id or its own order, and no other.
  claim every other: EntryKey {
    is_freed = succeeds and key.kind is :deposit | :change and other == key
    @notices.get(other) == if is_freed { none } else { (old @notices).get(other) }
  }

  claim every order: Text {
    is_freed = succeeds and withdraws and order == key.reference
    @holders.get(order) == if is_freed { none } else { (old @holders).get(order) }
  }

  claim @changed_only(courier, old self)

  // Nobody gains or loses a debt by it.
  claim every id: Text, order: Text, paid: Pesos {
    @owes(id, order, paid) == (old self).owes(id, order, paid)
  }

  found = @couriers.get(courier) else fail :unknown_courier
  amount = found.ledger.entries.get(key) else fail :no_such_report
  if amount != 0 { fail :not_zero }

  order = key.reference
  is_withdrawn =
    not key.kind.is_notice and @holders.get(order) == courier and not @canceled.has(order)

  // Any other courier who paid for the order is owed only because this one has it.
  if is_withdrawn and @couriers.any((id, other) => id != courier and other.has_paid_for(order)) {
    fail :would_lose_debt
  }

  edit reporter = @couriers[courier]
  reporter.ledger.take_back_report(key)
  if key.kind.is_notice { @notices.swap_remove(key) }
  if is_withdrawn {
    reporter.drop_order(order)
    @holders.swap_remove(order)
  }

  is_withdrawn
}
