// Decides which couriers can take cash orders, and when they should deposit or collect change.

// A panic would cost the dispatch service every courier's state.
must not panic

import ./src/courier { Courier }
import ./src/money { Balance, Pesos }
import ./src/orders { Order, Placement }
import ./src/route { Breach, Stop, first_breach, is_safe }
import ./src/terms { Terms }

// A call that fails has changed nothing.
pub type Problem = unknown_courier | already_enrolled | bad_placement

pub type Verdict =
  | approved
  // The order would take the courier out of bounds. The breach's position counts the added stops.
  | unsafe(Breach)
  // An earlier offer gave the order to this courier.
  | already_theirs
  // An earlier offer gave the order to another courier.
  | taken

// A courier who might take an order, and where it would go on their route. With no placement, it
// goes at the end.
pub data Candidate { courier: Text, placement: Placement? = none }

pub data Standing { cash: Balance, terms: Terms, stops: List<Stop> }

pub type Steward {
  couriers: Map<Text, Courier>,
  // The courier that each order was approved for.
  holders: Map<Text, Text>,
}

export fn Steward.new() -> Steward { Steward { couriers: Map(), holders: Map() } }

export fn Steward.enroll(edit self, courier: Str, terms: Terms, cash: Pesos) fails Problem {
  if @couriers.has(courier) { fail :already_enrolled }
  @couriers[courier] = Courier.new(terms, cash)
}

// Orders that were approved under the old terms stay on the route.
export fn Steward.set_terms(edit self, courier: Str, terms: Terms) fails Problem {
  edit found = @couriers.get(courier) else fail :unknown_courier
  found.terms = terms
}

export fn Steward.standing(self, courier: Str) -> Standing fails Problem {
  found = @couriers.get(courier) else fail :unknown_courier
  Standing { cash: found.ledger.cash, terms: found.terms, stops: found.stops }
}

// Adds an order to a courier's route, if their cash stays within bounds at every stop.
export fn Steward.offer(edit self, order: Order, candidate: Candidate) -> Verdict fails Problem {
  claim if succeeds and result is :approved {
    @couriers.get(candidate.courier) is some(after)
      and (old @couriers).get(candidate.courier) is some(before)
      and is_safe(after.ledger.cash, after.stops, after.terms.limit)
      and before.route_with(order, candidate.placement) == after.stops
      and identical(after, Courier { ..before, stops: after.stops })
  } else {
    identical(self, old self)
  }

  // An order that's free and safe is never refused.
  claim if (old @couriers).get(candidate.courier) is some(before)
      and before.route_with(order, candidate.placement) is some(stops)
      and is_safe(before.ledger.cash, stops, before.terms.limit)
      and not (old @holders).has(order.id) {
    succeeds and result is :approved
  }

  edit courier = @couriers.get(candidate.courier) else fail :unknown_courier
  if @holders.get(order.id) is some(holder) {
    return if holder == candidate.courier { :already_theirs } else { :taken }
  }

  stops = courier.route_with(order, candidate.placement) else fail :bad_placement
  if first_breach(courier.ledger.cash, stops, courier.terms.limit) is some(breach) {
    return :unsafe(breach)
  }

  courier.stops = stops
  @holders[order.id] = candidate.courier
  :approved
}
