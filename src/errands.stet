// Chooses when and where a courier should deposit or collect change, and how much.

import ./money { Balance, Pesos }
import ./places { Place, detour }
import ./route {
  Breach, Stop, StopId, cash_after, first_breach, is_countable, is_safe, is_safe_stop, project,
}
import ./terms { Terms }

pub data CashPoint { id: Text, place: Place, takes_deposits: Bool, gives_change: Bool }

pub type ErrandKind = deposit | collect_change

pub data Errand {
  kind: ErrandKind,
  amount: Int,
  point: CashPoint,
  // A position in the route. The route's size means after its last stop.
  before_stop: Size,
  // The stop at that position, by a name that can't shift as a position does. It's none if the
  // errand comes after the last stop.
  next_stop: StopId?,
  // Whether a stop is unsafe without it, or the courier has no stops and is out of bounds.
  is_urgent: Bool,
}

pub type Advice =
  | carry_on
  | go(Errand)
  // The courier needs an errand that no cash point offers.
  | no_cash_point(ErrandKind)
  // This stop moves more cash than the limit allows, and no errand can make it safe.
  | stuck(Breach)

fn CashPoint.offers(self, kind: ErrandKind) -> Bool {
  match kind {
    :deposit => @takes_deposits
    :collect_change => @gives_change
  }
}

// The cash that a courier has when they leave the cash point.
pub spec fn Errand.cash_left(self, cash: Int, stops: [Stop]) -> Int {
  cash_after(cash, stops.first_items(@before_stop))
    + if @kind is :deposit { -@amount } else { @amount }
}

// Returns none if the route's cash would be too large to count.
pub fn advise(
  cash: Balance,
  stops: [Stop],
  terms: Terms,
  here: Place,
  points: [CashPoint],
) -> Advice? {
  // A courier is left alone just when their route is safe, and ends between their marks. So a
  // purchase that drains them in time saves them the trip.
  claim if result is some(advice) {
    (advice is :carry_on)
      == (is_safe(cash, stops, terms.limit) and terms.low <= cash_after(cash, stops) <= terms.high)
  }

  claim if result is some(:go(errand)) { errand.is_sound(cash, stops, terms, points) }
  claim if result is some(:go(errand)) {
    errand.goes_furthest(cash, stops, terms.limit) and errand.is_nearest(here, stops, points)
  }

  claim if result is some(:go(errand)) { errand.ends_nearest_target(cash, stops, terms) }
  claim if result is some(advice) { advice.has_true_excuse(cash, stops, terms, points) }
  claim (result is not none) == is_countable(cash, stops)

  projected = try project(cash, stops)
  trip = Trip { here, stops, projected }
  if first_breach(cash, stops, terms.limit) is some(breach) {
    return trip.errand_before(breach, terms, points)
  }

  // An errand that can wait goes last. It then delays no order, and a purchase may yet replace it.
  final = projected[stops.size]
  if terms.low <= final <= terms.high { return :carry_on }
  kind: ErrandKind = if final > terms.high { :deposit } else { :collect_change }
  point = trip.nearest(points, kind, stops.size) else return :no_cash_point(kind)
  :go(Errand {
    kind,
    amount: (terms.target - final).abs(),
    point,
    before_stop: stops.size,
    next_stop: none,
    // A safe route ends within bounds, so only a courier with no stops can be outside them here.
    is_urgent: not 0 <= final <= terms.limit,
  })
}

// What has to be true of any errand that a courier is sent on.
pub spec fn Errand.is_sound(
  self,
  cash: Int,
  stops: [Stop],
  terms: Terms,
  points: [CashPoint],
) -> Bool {
  left = @cash_left(cash, stops)
  has_unsafe_stop = not is_safe(cash, stops, terms.limit)
  is_idle_out_of_bounds = stops.is_empty() and (cash > terms.limit or cash < 0)
  @amount > 0
    and 0 <= left <= @most_left(cash, stops, terms.limit)
    and points.has(@point)
    and (if @kind is :deposit { @point.takes_deposits } else { @point.gives_change })
    and @before_stop <= stops.size
    and (@next_stop?.order, @next_stop?.kind)
      == (stops.get(@before_stop)?.order, stops.get(@before_stop)?.kind)
    and is_safe(cash, stops[..@before_stop], terms.limit)
    and @is_urgent == (has_unsafe_stop or is_idle_out_of_bounds)
    and if has_unsafe_stop {
      // It gets the courier further than they'd get without it.
      any end in @before_stop..=stops.size {
        is_safe(left, stops[@before_stop..end], terms.limit)
          and not is_safe(cash, stops[..end], terms.limit)
      }
    } else {
      @before_stop == stops.size and left == terms.target
    }
}

// The most that an errand may leave a courier with. It's their limit, except for a deposit that's
// made at once by one who has too much for their next stop, when that costs more than the limit.
spec fn Errand.most_left(self, cash: Int, stops: [Stop], limit: Int) -> Int {
  is_before_large_purchase = @kind is :deposit
    and @before_stop == 0
    and stops.first() is some(next)
    and next.pays > limit
    and not is_safe_stop(cash, next, limit)
  if is_before_large_purchase { max(cash, limit) } else { limit }
}

// Whether no other errand, of any amount and before any stop, would get the courier further.
pub spec fn Errand.goes_furthest(self, cash: Int, stops: [Stop], limit: Int) -> Bool {
  most = @most_left(cash, stops, limit)
  every end in @before_stop..=stops.size, start in 0..=end, other in 0..=most {
    if is_safe(cash, stops[..start], limit) and is_safe(other, stops[start..end], limit) {
      is_safe(@cash_left(cash, stops), stops[@before_stop..end], limit)
    }
  }
}

// Whether an errand that sees the courier to the end of their route leaves them as near their
// target there as any other amount would that's moved at the same place.
pub spec fn Errand.ends_nearest_target(self, cash: Int, stops: [Stop], terms: Terms) -> Bool {
  rest = stops[min(@before_stop, stops.size)..]
  miss = cash_after(@cash_left(cash, stops), rest) - terms.target
  every other in 0..=@most_left(cash, stops, terms.limit) {
    if is_safe(other, rest, terms.limit) {
      miss.abs() <= (cash_after(other, rest) - terms.target).abs()
    }
  }
}

// Whether no point that offers the errand is less out of the way, on the errand's leg of the route.
pub spec fn Errand.is_nearest(self, here: Place, stops: [Stop], points: [CashPoint]) -> Bool {
  from = stops.get(@before_stop - 1)?.place else here
  to = stops.get(@before_stop)?.place
  every other in points {
    is_rival = if @kind is :deposit { other.takes_deposits } else { other.gives_change }
    if is_rival {
      detour(from, @point.place, to) <= detour(from, other.place, to)
    }
  }
}

// What has to be true if a courier who needs an errand isn't sent on one.
pub spec fn Advice.has_true_excuse(
  self,
  cash: Balance,
  stops: [Stop],
  terms: Terms,
  points: [CashPoint],
) -> Bool {
  match self {
    :carry_on | :go(_) => true
    // Neither a deposit of any size would help, nor change up to the limit.
    :stuck(breach) => first_breach(cash, stops, terms.limit) == breach
      and every carried in 0..=max(cash_after(cash, stops[..breach.stop]), terms.limit) {
        not is_safe_stop(carried, stops[breach.stop], terms.limit)
      }
    :no_cash_point(kind) => {
      has_too_much = if first_breach(cash, stops, terms.limit) is some(breach) {
        breach.kind is :over_limit
      } else {
        cash_after(cash, stops) > terms.high
      }

      (kind is :deposit) == has_too_much and every point in points {
        not if has_too_much { point.takes_deposits } else { point.gives_change }
      }
    }
  }
}

type Trip { here: Place, stops: [Stop], projected: [Balance] }
  where projected.size == stops.size + 1

fn Trip.detour_to(self, point: CashPoint, before_stop: Size) -> Int {
  require before_stop <= @stops.size

  from = if before_stop == 0 { @here } else { @stops[before_stop - 1].place }
  detour(from, point.place, @stops.get(before_stop)?.place)
}

fn Trip.nearest(self, points: [CashPoint], kind: ErrandKind, before_stop: Size) -> CashPoint? {
  require before_stop <= @stops.size

  points.filter(point => point.offers(kind)).min_by(point => @detour_to(point, before_stop))
}

// Of the errands that keep the courier within bounds the longest, picks the one with the shortest
// detour, and the earliest if there's a tie.
fn Trip.errand_before(self, breach: Breach, terms: Terms, points: [CashPoint]) -> Advice {
  spec cash = @projected[0]

  proved require every i in 0..=@stops.size { @projected[i] == cash_after(cash, @stops[..i]) }
  proved require first_breach(cash, @stops, terms.limit) == breach
  claim result is not :carry_on
  claim if result is :go(errand) { errand.is_sound(cash, @stops, terms, points) }
  claim if result is :go(errand) {
    errand.goes_furthest(cash, @stops, terms.limit) and errand.is_nearest(@here, @stops, points)
  }

  claim if result is :go(errand) { errand.ends_nearest_target(cash, @stops, terms) }
  claim result.has_true_excuse(cash, @stops, terms, points)

  // A purchase that's larger than the limit can still be paid from cash that's already in hand.
  is_large_purchase = @stops[breach.stop].pays > terms.limit
  ceiling = if is_large_purchase { max(@projected[breach.stop], terms.limit) } else { terms.limit }

  // An errand just before the breach has the fewest stops to satisfy, so none can cover more.
  covered_until = breach.stop + provision_for(@stops[breach.stop..], terms, ceiling).stops_covered
  if covered_until == breach.stop { return :stuck(breach) }

  kind: ErrandKind = if breach.kind is :short { :collect_change } else { :deposit }
  var best: Errand? = none, shortest = Int.max_value()
  for before_stop in 0..breach.stop + 1 {
    invariant if best is some(errand) { errand.is_sound(cash, @stops, terms, points) }

    invariant if best is some(errand) {
      errand.goes_furthest(cash, @stops, terms.limit) and errand.is_nearest(@here, @stops, points)
    }

    invariant if best is some(errand) { errand.ends_nearest_target(cash, @stops, terms) }
    invariant if before_stop > breach.stop { best is not none }
    invariant if best is none { shortest == Int.max_value() }

    provision = provision_for(@stops[before_stop..], terms, ceiling)
    if before_stop + provision.stops_covered < covered_until { continue }

    // Every leg has the same points to choose from, so if none offers the errand, no leg will do.
    point = @nearest(points, kind, before_stop) else break
    length = @detour_to(point, before_stop)
    if length < shortest {
      amount = (provision.cash - @projected[before_stop]).abs()
      next_stop = @stops[before_stop].id()
      errand = Errand { kind, amount, point, before_stop, next_stop, is_urgent: true }
      proof gets_past_breach(errand, provision, breach, cash, @stops, terms, points)
      proof covers_the_most(errand, breach.stop, covered_until, cash, @stops, terms.limit, ceiling)
      best = errand
      shortest = length
    }
  }

  if best is some(errand) { :go(errand) } else { :no_cash_point(kind) }
}

// Setting out with a provision that covers the breach takes an errand of the breach's kind.
proof fn gets_past_breach(
  errand: Errand,
  provision: Provision,
  breach: Breach,
  cash: Balance,
  stops: [Stop],
  terms: Terms,
  points: [CashPoint],
) {
  spec start = errand.before_stop
  spec end = start + provision.stops_covered
  spec arrival = cash_after(cash, stops[..start])

  require first_breach(cash, stops, terms.limit) == breach
  require start <= breach.stop < end <= stops.size
  require provision.cash >= 0 and is_safe(provision.cash, stops[start..end], terms.limit)
  require provision.cash <= terms.limit
    or (breach.stop == 0 and provision.cash <= cash and stops[0].pays > terms.limit)
  require errand.is_urgent and errand.amount == (provision.cash - arrival).abs()
  require (errand.kind is :deposit) == (breach.kind is :over_limit)
  require errand.next_stop == stops[start].id()
  require points.has(errand.point) and errand.point.offers(errand.kind)

  claim errand.is_sound(cash, stops, terms, points)

  // The breached stop is safe with the provision and wasn't without it, so the amount isn't zero,
  // and moves the cash the way that the errand's kind says.
  prove errand.amount > 0 and errand.cash_left(cash, stops) == provision.cash
}

// An errand that comes before the breach has to get through the same stops as one made just there.
proof fn covers_the_most(
  errand: Errand,
  breach_at: Size,
  until: Int,
  cash: Int,
  stops: [Stop],
  limit: Int,
  ceiling: Int,
) {
  spec most = errand.most_left(cash, stops, limit)

  require ceiling >= most
  require errand.before_stop <= breach_at < until <= stops.size
  require not is_safe(cash, stops[..breach_at + 1], limit)
  require is_safe(errand.cash_left(cash, stops), stops[errand.before_stop..until], limit)
  require if until < stops.size {
    every carried in 0..=ceiling { not is_safe(carried, stops[breach_at..until + 1], limit) }
  }

  claim errand.goes_furthest(cash, stops, limit)

  prove every end in errand.before_stop..=stops.size, start in 0..=end, other in 0..=most {
    if is_safe(cash, stops[..start], limit) and is_safe(other, stops[start..end], limit) {
      is_safe(errand.cash_left(cash, stops), stops[errand.before_stop..end], limit)
    }
  } by {
    if end > until {
      safe_in_part(other, stops, start, breach_at, until + 1, end, limit)
    }
  }
}

// If the stops from `start` to `end` are safe, so are those from `from` to `to`, which lie inside.
proof fn safe_in_part(
  cash: Int,
  stops: [Stop],
  start: Int,
  from: Int,
  to: Int,
  end: Int,
  limit: Int,
) {
  spec arrival = cash_after(cash, stops[start..from])

  require 0 <= start <= from <= to <= end <= stops.size
  require is_safe(cash, stops[start..end], limit)

  claim is_safe(arrival, stops[from..to], limit)
  claim from == start or 0 <= arrival <= limit
}

// The cash to set out with, and how many stops it lasts for.
data Provision { cash: Balance, stops_covered: Size }

// Finds the cash, up to `ceiling`, that keeps as many of these stops within bounds as any such
// amount could. If several amounts cover them all, it picks the one that ends nearest the target.
fn provision_for(stops: [Stop], terms: Terms, ceiling: Balance) -> Provision {
  require ceiling >= 0

  claim 0 <= result.cash <= ceiling and result.stops_covered <= stops.size
  claim is_safe(result.cash, stops[..result.stops_covered], terms.limit)
  claim if result.stops_covered < stops.size {
    every cash in 0..=ceiling {
      not is_safe(cash, stops[..result.stops_covered + 1], terms.limit)
    }
  }

  claim every cash in 0..=ceiling {
    if is_safe(cash, stops, terms.limit) {
      (cash_after(result.cash, stops) - terms.target).abs()
        <= (cash_after(cash, stops) - terms.target).abs()
    }
  }

  // Any amount from `least` to `most` covers the stops so far, which change it by `net`.
  var least: Balance = 0, most: Balance = ceiling, net = 0
  for at, stop in stops {
    invariant net == cash_after(0, stops[..at])
    invariant every cash in 0..=ceiling {
      is_safe(cash, stops[..at], terms.limit) == (least <= cash <= most)
    }

    needed = stop.least_cash() - net
    allowed = stop.most_cash(terms.limit) - net

    // If this stop will take another errand, leave that one as little to do as possible.
    if needed > most { return Provision { cash: most, stops_covered: at } }
    if allowed < max(least, needed) { return Provision { cash: least, stops_covered: at } }

    least = max(least, needed)
    most = min(most, allowed)
    net += stop.net()
  }

  Provision { cash: (terms.target - net).clamp(least, most), stops_covered: stops.size }
}
