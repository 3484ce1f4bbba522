// Counting the cash that couriers have paid and received, once for each event.

part of steward

// Cash that has changed hands. For a handover, the amount is what the courier kept after giving
// change. The reference is an order's id for a pickup or a handover, and otherwise a notice's id.
pub data Report { kind: EntryKind, courier: Text, reference: Text, amount: Pesos }

// The amount that's in a courier's cash for an event, if it has been counted.
pub spec fn Steward.counted(self, courier: Str, key: EntryKey) -> Int? {
  try (try @couriers.get(courier)).ledger.entries.get(key)
}

// Records cash that has changed hands. It has already happened, so it's recorded even if it takes
// the courier out of bounds.
export fn Steward.report(edit self, report: Report) -> Receipt fails Problem {
  spec key = EntryKey { kind: report.kind, reference: report.reference }

  claim if fails or result is :repeated {
    identical(self, old self)
  } else {
    (old self).counted(report.courier, key) is none
      and @couriers.get(report.courier) is some(after)
      and (old @couriers).get(report.courier) is some(before)
      and after.ledger.cash == before.ledger.cash + effect(report.kind, report.amount)
  }

  claim if succeeds { @counted(report.courier, key) == report.amount }
  claim @changed_only(report.courier, old self)

  // It repays nothing.
  claim if (old @couriers).get(report.courier) is some(before) {
    @couriers.get(report.courier) is some(after)
      and identical(after.ledger.repaid, before.ledger.repaid)
  }

  // A repeat is called one, and is refused if it has another amount.
  claim if (old self).counted(report.courier, key) is some(amount) {
    if amount == report.amount { succeeds and result is :repeated } else { fails :conflict }
  }

  // It counts no other event, and uses up no other notice's id.
  claim every other: EntryKey {
    other == key
      or (@counted(report.courier, other) == (old self).counted(report.courier, other)
        and @notices.get(other) == (old @notices).get(other))
  }

  // It takes off its own stop, if that's on the route, and leaves the others in order.
  claim if succeeds
      and result is not :repeated
      and (old @couriers).get(report.courier) is some(before)
      and @couriers.get(report.courier) is some(after) {
    if before.stops.find_where(stop => stop.is_made_by(key)) is some(at) {
      after.stops == before.stops[..at] + before.stops[at + 1..] and result is :counted
    } else {
      after.stops == before.stops and (result is :unplanned) == (report.kind is :pickup | :handover)
    }
  }

  // A new event is never refused, whatever the courier's route and terms are.
  claim if (old @couriers).get(report.courier) is some(before)
      and not before.ledger.entries.has(key)
      and not (report.kind is :deposit | :change and (old @notices).has(key))
      and -max_balance <= before.ledger.cash + effect(report.kind, report.amount) <= max_balance {
    succeeds and result is not :repeated
  }

  event = EntryKey { kind: report.kind, reference: report.reference }
  edit courier = @couriers.get(report.courier) else fail :unknown_courier
  if report.kind.is_notice and @notices.get(event) is some(owner) and owner != report.courier {
    fail :conflict
  }

  if courier.ledger.entries.get(event) is some(recorded) {
    if recorded != report.amount { fail :conflict }
    return :repeated
  }

  courier.ledger.record(event, report.amount) catch _ { fail :balance_out_of_range }
  if report.kind.is_notice {
    @notices[event] = report.courier
    return :counted
  }

  if courier.complete_stop(event) { :counted } else { :unplanned }
}
