// What couriers are owed for purchases that they can't deliver.

part of steward

// Whether a courier paid this much for an order that's canceled, or that's another courier's who
// has reported one of its stops.
spec fn Steward.owes(self, courier: Str, order: Str, amount: Int) -> Bool {
  pickup = EntryKey { kind: :pickup, reference: order }
  handover = EntryKey { kind: :handover, reference: order }
  is_started_by_another = @holders.get(order) is some(holder)
    and holder != courier
    and (@counted(holder, pickup) is not none or @counted(holder, handover) is not none)
  amount > 0
    and @counted(courier, pickup) == amount
    and (@canceled.has(order) or is_started_by_another)
}

// Whether an order is canceled, or another courier has it and has started it. Until then, dispatch
// could still give it to this one.
fn Steward.is_lost_to(self, courier: Str, order: Str) -> Bool {
  if @canceled.has(order) { return true }
  holder = @holders.get(order) else return false
  holder != courier and @couriers.get(holder) is some(other) and other.has_started(order)
}

// What a courier fronted for orders that are lost to them, in the order that the pickups were
// reported.
export fn Steward.debts(self, courier: Str) -> List<Debt> fails Problem {
  claim fails == not @couriers.has(courier)
  claim if succeeds {
    every order: Text, amount: Pesos {
      is_owed = @owes(courier, order, amount)
      result.count(debt => debt.order == order and debt.amount == amount)
        == if is_owed { 1 } else { 0 }
    }
  }

  claim if succeeds {
    every debt in result {
      debt.repaid == @couriers[courier].ledger.repaid_for(debt.order).total()
    }
  }

  found = @couriers.get(courier) else fail :unknown_courier
  found.debts(order => @is_lost_to(courier, order))
}
