// Approving orders, ranking couriers for them, and taking them off a route again.

part of steward

// A courier who might take an order, and where it would go on their route. With no placement, it
// goes at the end.
pub data Candidate { courier: Text, placement: Placement? = none }

pub type Verdict =
  | approved
  // The order would take the courier out of bounds. The breach's position counts the added stops.
  | unsafe(Breach)
  // An earlier offer gave the order to this courier.
  | already_theirs
  // An earlier offer gave the order to another courier.
  | taken
  | canceled
  // The placement names a stop that isn't on the courier's route now.
  | route_changed
  | off_shift

// Whether each courier's route has, once each, just the stops that they have yet to make for the
// orders that they were given.
spec fn Steward.has_true_routes(self) -> Bool {
  (every _, holder in @holders { @couriers.has(holder) }) and every id, courier in @couriers {
    every key: EntryKey {
      is_due = key.kind is :pickup | :handover
        and @holders.get(key.reference) == id
        and not @canceled.has(key.reference)
        and not courier.ledger.entries.has(key)
      courier.stops.count(stop => stop.is_made_by(key)) == if is_due { 1 } else { 0 }
    }
  }
}

// Whether an offer names no courier, or puts a free order's handover before its pickup for one who
// is on shift.
spec fn Steward.is_malformed(self, order: Order, candidate: Candidate) -> Bool {
  courier = @couriers.get(candidate.courier) else return true
  not @canceled.has(order.id)
    and not @holders.has(order.id)
    and courier.is_on_shift
    and courier.locate(candidate.placement) is some((pickup_at, handover_at))
    and handover_at < pickup_at
}

// Whether an order is free, and a candidate is on shift and would stay within bounds with it.
spec fn Steward.can_take(self, order: Order, candidate: Candidate) -> Bool {
  @couriers.get(candidate.courier) is some(courier)
    and courier.is_on_shift
    and not @canceled.has(order.id)
    and not @holders.has(order.id)
    and courier.route_with(order, candidate.placement) is some(stops)
    and is_safe(courier.ledger.cash, stops, courier.terms.limit)
}

// Adds an order to a courier's route, if their cash stays within bounds at every stop.
export fn Steward.offer(edit self, order: Order, candidate: Candidate) -> Verdict fails Problem {
  claim if succeeds and result is :approved {
    @couriers.get(candidate.courier) is some(after)
      and (old @couriers).get(candidate.courier) is some(before)
      and before.is_on_shift
      and is_safe(after.ledger.cash, after.stops, after.terms.limit)
      and before.route_with(order, candidate.placement) == after.stops
      and identical(after, Courier { ..before, stops: after.stops })
  } else {
    identical(self, old self)
  }

  // Its stops go just where dispatch named, whenever dispatch read the route.
  claim if succeeds and result is :approved and @couriers.get(candidate.courier) is some(after) {
    order.is_placed_on(after.stops, candidate.placement else Placement {})
  }

  claim @changed_only(candidate.courier, old self)
  claim if succeeds and result is :approved {
    not (old @holders).has(order.id) and @holders.get(order.id) == candidate.courier
  }

  claim every other: Text {
    other == order.id or @holders.get(other) == (old @holders).get(other)
  }

  // An order that's free and safe is never refused to a courier who is on shift.
  claim if (old @couriers).get(candidate.courier) is some(before)
      and before.is_on_shift
      and before.route_with(order, candidate.placement) is some(stops)
      and is_safe(before.ledger.cash, stops, before.terms.limit)
      and not (old @holders).has(order.id)
      and not (old @canceled).has(order.id) {
    succeeds and result is :approved
  }

  // A refusal gives a true reason.
  claim if succeeds {
    holder = (old @holders).get(order.id)
    match result {
      :approved => not (old @canceled).has(order.id)
      :canceled => (old @canceled).has(order.id)
      :already_theirs => holder == candidate.courier
      :taken => holder is not none and holder != candidate.courier
      :off_shift => holder is none
        and not (old @canceled).has(order.id)
        and (old @couriers).get(candidate.courier) is some(before)
        and not before.is_on_shift
      :route_changed => holder is none
        and not (old @canceled).has(order.id)
        and (old @couriers).get(candidate.courier) is some(before)
        and before.is_on_shift
        and before.locate(candidate.placement) is none
      :unsafe(breach) => (old @couriers).get(candidate.courier) is some(before)
        and before.is_on_shift
        and before.route_with(order, candidate.placement) is some(stops)
        and first_breach(before.ledger.cash, stops, before.terms.limit) == breach
    }
  }

  claim fails == (old self).is_malformed(order, candidate)

  verdict = @judge(order, candidate)
  if verdict is :approved {
    edit courier = @couriers[candidate.courier]
    courier.stops = courier.route_with(order, candidate.placement) else panic("it was judged")
    @holders[order.id] = candidate.courier
  }

  verdict
}

fn Steward.judge(self, order: Order, candidate: Candidate) -> Verdict fails Problem {
  claim fails == @is_malformed(order, candidate)
  claim if succeeds { (result is :approved) == @can_take(order, candidate) }

  courier = @couriers.get(candidate.courier) else fail :unknown_courier
  if @canceled.has(order.id) { return :canceled }
  if @holders.get(order.id) is some(holder) {
    return if holder == candidate.courier { :already_theirs } else { :taken }
  }

  if not courier.is_on_shift { return :off_shift }
  if courier.locate(candidate.placement) is none { return :route_changed }
  stops = courier.route_with(order, candidate.placement) else fail :bad_placement
  breach = first_breach(courier.ledger.cash, stops, courier.terms.limit) else return :approved
  :unsafe(breach)
}

// How much a candidate's cash needs an order. It's more for a better choice.
spec fn Steward.need_for(self, order: Order, candidate: Candidate) -> Int {
  courier = @couriers.get(candidate.courier) else return 0
  above_target = cash_after(courier.ledger.cash, courier.stops) - courier.terms.target
  if order.purchase > order.collection { return above_target }
  if order.purchase < order.collection { -above_target } else { 0 }
}

// The positions of the candidates who could take an order, best first. An order that drains cash
// goes to whoever will be furthest above their target, and one that adds cash to whoever will be
// furthest below it. Ties keep the caller's order.
export fn Steward.rank(self, order: Order, candidates: [Candidate]) -> List<Size> fails Problem {
  claim if succeeds {
    (every position in result { position < candidates.size })
      and every position, candidate in candidates {
        result.has(position) == @can_take(order, candidate)
      }
  }

  claim if succeeds {
    every j in 0..result.size, i in 0..j {
      first = @need_for(order, candidates[result[i]])
      second = @need_for(order, candidates[result[j]])
      first > second or (first == second and result[i] < result[j])
    }
  }

  claim fails == any candidate in candidates {
    @is_malformed(order, candidate)
      or (@can_take(order, candidate)
        and @couriers.get(candidate.courier) is some(courier)
        and not is_countable(courier.ledger.cash, courier.stops))
  }

  direction = (order.collection - order.purchase).sign()
  var able = List<(Size, Int)>()
  for position, candidate in candidates {
    invariant every (at, cost) in able {
      at < position
        and @can_take(order, candidates[at])
        and cost == -@need_for(order, candidates[at])
    }

    invariant every at in 0..position {
      if @can_take(order, candidates[at]) { able.any(entry => entry.0 == at) }
    }

    invariant every j in 0..able.size, i in 0..j { able[i].0 < able[j].0 }

    if @judge(order, candidate) is not :approved { continue }
    surplus = @couriers[candidate.courier].surplus() else fail :balance_out_of_range
    able.push((position, direction * surplus))
  }

  able.sort_by(((_, cost)) => cost)
  able.map(((position, _)) => position)
}

// Cancels an order for good. It needn't have been offered yet.
export fn Steward.cancel(edit self, order: Str) {
  claim every id: Text {
    @canceled.has(id) == (id == order or (old @canceled).has(id))
  }

  // Every route loses just this order's stops, and keeps the others in order.
  claim every id, before in old @couriers {
    @couriers.get(id) is some(after)
      and after.stops == before.stops.filter(stop => stop.order != order)
  }

  @canceled.add(order)
  if @holders.get(order) is some(holder) and edit @couriers.get(holder) is some(courier) {
    courier.drop_order(order)
  }
}

// Frees an order that its courier hasn't started, so that it can be offered again.
export fn Steward.withdraw(edit self, courier: Str, order: Str) fails Problem {
  claim succeeds
    == ((old @couriers).has(courier)
      and (old @holders).get(order) == courier
      and (old self).counted(courier, EntryKey { kind: :pickup, reference: order }) is none
      and (old self).counted(courier, EntryKey { kind: :handover, reference: order }) is none)

  // The route loses just this order's stops, and keeps the others in order.
  claim if succeeds {
    (old @couriers).get(courier) is some(before)
      and @couriers.get(courier) is some(after)
      and after.stops == before.stops.filter(stop => stop.order != order)
      and not @holders.has(order)
  }

  claim @changed_only(courier, old self)
  claim every other: Text {
    other == order or @holders.get(other) == (old @holders).get(other)
  }

  edit found = @couriers.get(courier) else fail :unknown_courier
  if @holders.get(order) != courier { fail :not_theirs }

  // Another courier may be owed because this one has started it. Only `take_back_report` withdraws
  // a started order, and it checks first that nobody would lose a debt.
  if found.has_started(order) { fail :already_started }
  found.drop_order(order)
  @holders.swap_remove(order)
}
