// One courier's cash and route.

import ./ledger { Ledger }
import ./money { Pesos }
import ./orders { Order, Placement }
import ./route { Stop }
import ./terms { Terms }

pub data Courier { terms: Terms, ledger: Ledger, stops: List<Stop> }

pub fn Courier.new(terms: Terms, cash: Pesos) -> Courier {
  Courier { terms, ledger: Ledger.new(cash), stops: [] }
}

// The route with an order added, at its end if there's no placement. Returns none if the placement
// isn't on the route.
pub fn Courier.route_with(self, order: Order, placement: Placement?) -> List<Stop>? {
  spec at = placement else Placement { pickup_before: @stops.size, handover_before: @stops.size }

  claim (result is not none) == (0 <= at.pickup_before <= at.handover_before <= @stops.size)
  claim if result is some(route) {
    route
      == @stops[..at.pickup_before]
        + [order.pickup()]
        + @stops[at.pickup_before..at.handover_before]
        + [order.handover()]
        + @stops[at.handover_before..]
  }

  chosen = placement else Placement { pickup_before: @stops.size, handover_before: @stops.size }
  if not chosen.fits(@stops.size) { return none }

  var stops = @stops
  stops.insert(chosen.handover_before, order.handover())
  stops.insert(chosen.pickup_before, order.pickup())
  stops
}
