// One courier's cash and route.

import ./ledger { EntryKey, Ledger }
import ./money { Pesos }
import ./orders { Order, Placement }
import ./route { Stop, cash_after, is_countable, project }
import ./terms { Terms }

pub data Courier { terms: Terms, ledger: Ledger, stops: List<Stop> }

pub fn Courier.new(terms: Terms, cash: Pesos) -> Courier {
  Courier { terms, ledger: Ledger.new(cash), stops: [] }
}

// How far above their target the courier will end their route. Returns none if that's too large to
// count.
pub fn Courier.surplus(self) -> Int? {
  claim (result is not none) == is_countable(@ledger.cash, @stops)
  claim if result is some(surplus) { surplus == cash_after(@ledger.cash, @stops) - @terms.target }

  projected = try project(@ledger.cash, @stops)
  projected[@stops.size] - @terms.target
}

// The route with an order added, at its end if there's no placement. Returns none if the placement
// isn't on the route.
pub fn Courier.route_with(self, order: Order, placement: Placement?) -> List<Stop>? {
  spec at = placement else Placement { pickup_before: @stops.size, handover_before: @stops.size }

  claim (result is not none) == (0 <= at.pickup_before <= at.handover_before <= @stops.size)
  claim if result is some(route) {
    route
      == @stops[..at.pickup_before]
        + @unless_reported(order.pickup())
        + @stops[at.pickup_before..at.handover_before]
        + @unless_reported(order.handover())
        + @stops[at.handover_before..]
  }

  chosen = placement else Placement { pickup_before: @stops.size, handover_before: @stops.size }
  if not chosen.fits(@stops.size) { return none }

  var stops = @stops
  pickup = order.pickup()
  handover = order.handover()
  if not @has_made(handover) { stops.insert(chosen.handover_before, handover) }
  if not @has_made(pickup) { stops.insert(chosen.pickup_before, pickup) }
  stops
}

// A stop's report may come before its offer. Its money is then in the cash already, and no later
// report would take it off the route.
fn Courier.has_made(self, stop: Stop) -> Bool { @ledger.entries.has(stop.key()) }

spec fn Courier.unless_reported(self, stop: Stop) -> [Stop] {
  if @ledger.entries.has(stop.key()) { [] } else { [stop] }
}

// Takes a stop off the route, wherever it is, since couriers don't always keep to the plan. Returns
// false if it wasn't there.
pub fn Courier.complete_stop(edit self, key: EntryKey) -> Bool {
  at = @stops.find_where(stop => stop.key() == key) else return false
  _ = @stops.remove(at)
  true
}

pub fn Courier.drop_order(edit self, order: Str) {
  claim every key: EntryKey {
    @stops.count(stop => stop.is_made_by(key))
      == if key.reference == order { 0 } else { (old @stops).count(stop => stop.is_made_by(key)) }
  }

  @stops.retain(stop => stop.order != order)
}

pub fn Courier.has_started(self, order: Str) -> Bool {
  @ledger.entries.has(pickup_of(order))
    or @ledger.entries.has(EntryKey { kind: :handover, reference: order })
}

// Money that a courier fronted for an order that was canceled.
pub data Debt { order: Text, amount: Pesos }

fn pickup_of(order: Str) -> EntryKey { EntryKey { kind: :pickup, reference: order } }

spec fn Courier.is_owed(self, order: Str, amount: Int, canceled: Set<Text>) -> Bool {
  amount > 0 and canceled.has(order) and @ledger.entries.get(pickup_of(order)) == amount
}

// Debts are worked out from the pickups and the cancellations, and not stored, so it doesn't matter
// which of the two was reported first.
pub fn Courier.debts(self, canceled: Set<Text>) -> List<Debt> {
  claim every order: Text, amount: Pesos {
    result.count(debt => debt == Debt { order, amount })
      == if @is_owed(order, amount, canceled) { 1 } else { 0 }
  }

  var debts = List<Debt>()
  for key, paid in @ledger.entries {
    invariant every order: Text, amount: Pesos {
      debts.count(debt => debt == Debt { order, amount })
        == if @is_owed(order, amount, canceled) and not _rest.has(pickup_of(order)) { 1 } else { 0 }
    }

    if key.kind is :pickup and paid > 0 and canceled.has(key.reference) {
      debts.push(Debt { order: key.reference, amount: paid })
    }
  }

  debts
}
