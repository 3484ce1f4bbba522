// Orders, and the stops that they add to a route.

import ./money { Pesos, max_pesos }
import ./places { Place }
import ./route { Stop, StopId }

pub data Order {
  id: Text,
  restaurant: Place,
  customer: Place,
  // The cash that the courier pays the restaurant.
  purchase: Pesos,
  // The cash that the customer owes.
  collection: Pesos,
  // The change that the customer will need, if they have said which bill they'll pay with.
  change: Pesos,
} where collection + change <= max_pesos

// The stop that each of an order's stops goes just before, or none for the end of the route. If
// both name the same place, the pickup goes first.
pub data Placement { pickup_before: StopId? = none, handover_before: StopId? = none }

pub fn Order.pickup(self) -> Stop {
  claim result.order == @id and result.pays == @purchase and result.receives == 0
  claim result.kind is :pickup and result.place == @restaurant

  Stop { order: @id, kind: :pickup, place: @restaurant, pays: @purchase, receives: 0 }
}

pub fn Order.handover(self) -> Stop {
  claim result.order == @id and result.pays == @change
  claim result.receives - result.pays == @collection
  claim result.kind is :handover and result.place == @customer

  receives = @collection + @change
  Stop { order: @id, kind: :handover, place: @customer, pays: @change, receives }
}
