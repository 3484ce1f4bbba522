// Orders, and the stops that they add to a route.

import ./money { Pesos, max_pesos }
import ./places { Place }
import ./route { Stop, StopId }

pub data Order {
  id: Text,
  restaurant: Place,
  customer: Place,
  // The cash that the courier pays the restaurant.
  purchase: Pesos,
  // The cash that the customer owes.
  collection: Pesos,
  // The change that the customer will need, if they have said which bill they'll pay with.
  change: Pesos,
} where collection + change <= max_pesos

// The stop that each of an order's stops goes just before, or none for the end of the route. If
// both name the same place, the pickup goes first.
pub data Placement { pickup_before: StopId? = none, handover_before: StopId? = none }

// Whether each of the order's stops on a route comes just before the stop that was named for it, or
// last if none was. Only its own handover may come between its pickup and that place.
pub spec fn Order.is_placed_on(self, route: [Stop], placement: Placement) -> Bool {
  every at, stop in route {
    if stop.order == @id {
      named = if stop.kind is :pickup { placement.pickup_before } else { placement.handover_before }
      is_with_handover = stop.kind is :pickup and route.get(at + 1) == @handover()
      next = route.get(if is_with_handover { at + 2 } else { at + 1 })
      (next?.order, next?.kind) == (named?.order, named?.kind)
    }
  }
}

pub fn Order.pickup(self) -> Stop {
  claim result.order == @id and result.pays == @purchase and result.receives == 0
  claim result.kind is :pickup and result.place == @restaurant

  Stop { order: @id, kind: :pickup, place: @restaurant, pays: @purchase, receives: 0 }
}

pub fn Order.handover(self) -> Stop {
  claim result.order == @id and result.pays == @change
  claim result.receives - result.pays == @collection
  claim result.kind is :handover and result.place == @customer

  receives = @collection + @change
  Stop { order: @id, kind: :handover, place: @customer, pays: @change, receives }
}
