// One courier's cash and route.

import ./ledger { EntryKey, Ledger }
import ./money { Pesos }
import ./orders { Order, Placement }
import ./route { Stop }
import ./terms { Terms }

pub data Courier { terms: Terms, ledger: Ledger, stops: List<Stop> }

pub fn Courier.new(terms: Terms, cash: Pesos) -> Courier {
  Courier { terms, ledger: Ledger.new(cash), stops: [] }
}

// The route with an order added, at its end if there's no placement. Returns none if the placement
// isn't on the route.
pub fn Courier.route_with(self, order: Order, placement: Placement?) -> List<Stop>? {
  spec at = placement else Placement { pickup_before: @stops.size, handover_before: @stops.size }

  claim (result is not none) == (0 <= at.pickup_before <= at.handover_before <= @stops.size)
  claim if result is some(route) {
    route
      == @stops[..at.pickup_before]
        + @unless_reported(order.pickup())
        + @stops[at.pickup_before..at.handover_before]
        + @unless_reported(order.handover())
        + @stops[at.handover_before..]
  }

  chosen = placement else Placement { pickup_before: @stops.size, handover_before: @stops.size }
  if not chosen.fits(@stops.size) { return none }

  var stops = @stops
  pickup = order.pickup()
  handover = order.handover()
  if not @has_made(handover) { stops.insert(chosen.handover_before, handover) }
  if not @has_made(pickup) { stops.insert(chosen.pickup_before, pickup) }
  stops
}

// A stop's report may come before its offer. Its money is then in the cash already, and no later
// report would take it off the route.
fn Courier.has_made(self, stop: Stop) -> Bool { @ledger.entries.has(stop.key()) }

spec fn Courier.unless_reported(self, stop: Stop) -> [Stop] {
  if @ledger.entries.has(stop.key()) { [] } else { [stop] }
}

// Takes a stop off the route, wherever it is, since couriers don't always keep to the plan. Returns
// false if it wasn't there.
pub fn Courier.complete_stop(edit self, key: EntryKey) -> Bool {
  at = @stops.find_where(stop => stop.key() == key) else return false
  _ = @stops.remove(at)
  true
}
