// Follows a courier's cash through the stops that they have left.

import ./ledger { EntryKey }
import ./money { Balance, Pesos, max_balance }
import ./places { Place }

pub type StopKind = pickup | handover

// The courier pays first, and receives afterward. At a pickup they pay the restaurant. At a
// handover they pay the customer's change, which can't come out of the bill that it's change for.
pub data Stop { order: Text, kind: StopKind, place: Place, pays: Pesos, receives: Pesos }

// Names a stop. Unlike a position, it means the same one however the route changes around it.
pub data StopId { order: Text, kind: StopKind }

// The first stop where a route goes wrong, and by how many pesos.
pub data Breach { stop: Size, kind: BreachKind, by: Int }

pub type BreachKind = short | over_limit

pub spec fn cash_after(cash: Int, stops: [Stop]) -> Int {
  cash + stops.sum(stop => stop.receives - stop.pays)
}

// Whether a courier who arrives with `cash` can pay, and leaves with between zero and the limit.
pub spec fn is_safe_stop(cash: Int, stop: Stop, limit: Int) -> Bool {
  (stop.pays == 0 or stop.pays <= cash) and 0 <= cash - stop.pays + stop.receives <= limit
}

pub spec fn is_safe(cash: Int, stops: [Stop], limit: Int) -> Bool {
  every i in 0..stops.size { is_safe_stop(cash_after(cash, stops[..i]), stops[i], limit) }
}

// Whether a courier isn't below zero now, and can pay at each stop and leave it with zero or more.
pub spec fn is_never_short(cash: Int, stops: [Stop]) -> Bool {
  cash >= 0 and every i in 0..stops.size {
    stops[i].pays <= cash_after(cash, stops[..i]) and cash_after(cash, stops[..i + 1]) >= 0
  }
}

// Whether the cash stays small enough to count, all along the route.
pub spec fn is_countable(cash: Int, stops: [Stop]) -> Bool {
  every i in 0..=stops.size { -max_balance <= cash_after(cash, stops[..i]) <= max_balance }
}

// Whether a report with this key says that the stop was made.
pub spec fn Stop.is_made_by(self, key: EntryKey) -> Bool {
  key.reference == @order and (@kind, key.kind) is (:pickup, :pickup) | (:handover, :handover)
}

pub fn Stop.id(self) -> StopId { StopId { order: @order, kind: @kind } }

pub fn Stop.is_named(self, id: StopId) -> Bool { @order == id.order and @kind == id.kind }

// The report that completes this stop.
pub fn Stop.key(self) -> EntryKey {
  claim @is_made_by(result)

  EntryKey { kind: if @kind is :pickup { :pickup } else { :handover }, reference: @order }
}

pub fn Stop.net(self) -> Int { @receives - @pays }

// The least that a courier can arrive with. It's negative where the stop only brings cash in.
pub fn Stop.least_cash(self) -> Int {
  claim every cash: Balance {
    (cash >= result) == ((@pays == 0 or @pays <= cash) and cash - @pays + @receives >= 0)
  }

  if @pays > 0 { @pays } else { -@receives }
}

pub fn Stop.most_cash(self, limit: Pesos) -> Int {
  claim result - @pays + @receives == limit

  limit - @net()
}

// The cash now, and then after each stop. Returns none if it would be too large to count.
pub fn project(cash: Balance, stops: [Stop]) -> List<Balance>? {
  claim if result is some(projected) {
    projected.size == stops.size + 1
      and every i in 0..=stops.size { projected[i] == cash_after(cash, stops[..i]) }
  } else {
    any i in 0..=stops.size {
      not -max_balance <= cash_after(cash, stops[..i]) <= max_balance
    }
  }

  var projected: List<Balance> = [cash]
  for at, stop in stops {
    invariant projected.size == at + 1
    invariant every i in 0..=at { projected[i] == cash_after(cash, stops[..i]) }

    projected.push(try Balance.of(projected[at] + stop.net()))
  }

  projected
}

// What the courier carries now isn't held to the limit, so a purchase may bring them back under it.
pub fn first_breach(cash: Balance, stops: [Stop], limit: Pesos) -> Breach? {
  claim (result is none) == is_safe(cash, stops, limit)
  claim if result is some(breach) {
    breach.stop < stops.size
      and breach.by > 0
      and is_safe(cash, stops[..breach.stop], limit)
      and not is_safe_stop(cash_after(cash, stops[..breach.stop]), stops[breach.stop], limit)
  }

  claim if result is some(breach) {
    arrival = cash_after(cash, stops[..breach.stop])
    match breach.kind {
      :short => arrival + breach.by == stops[breach.stop].least_cash()
      :over_limit => cash_after(cash, stops[..breach.stop + 1]) - breach.by == limit
    }
  }

  var carried: Balance = cash
  for at, stop in stops {
    missing = stop.least_cash() - carried
    if missing > 0 { return Breach { stop: at, kind: :short, by: missing } }
    excess = carried - stop.most_cash(limit)
    if excess > 0 { return Breach { stop: at, kind: :over_limit, by: excess } }
    carried += stop.net()
  }

  none
}

// Whether a courier who hands over some of their cash isn't below zero then, or short at any stop.
// Unlike `first_breach`, this goes on past a stop that leaves them over their limit.
pub fn can_spare(cash: Balance, stops: [Stop], amount: Pesos) -> Bool {
  claim result == is_never_short(cash - amount, stops)

  var carried = i128(cash) - amount
  if carried < 0 { return false }
  for stop in stops {
    if carried < stop.pays { return false }
    carried += stop.net()
  }

  true
}
