// Compares advice with a search of every errand that there is, in a small world.

import /src/errands { CashPoint, ErrandKind, advise }
import /src/route { Stop }
import /src/samples { bank, block, buy, kiosk, sell }
import /src/terms { Terms }

const small_terms = Terms { low: 1, target: 2, high: 4, limit: 5 }
const points = [bank(0), bank(7), kiosk(3), kiosk(12)]

// The block that each stop of a route is on. The courier starts on block 1. On the first route
// every leg passes a bank and a kiosk, so the detours tie. On the others, the best leg varies.
const routes = [[9, 2, 11], [2, 5, 9], [2, 1, 8], [4, 8, 13]]

data Attempt { point: CashPoint, before_stop: Int, moved: Int }

// A deposit may leave a courier over the limit if nothing else gets them through their next stop.
fn may_stay_over(attempt: Attempt, opening_cash: Int, next: Stop) -> Bool {
  attempt.moved < 0
    and attempt.before_stop == 0
    and next.pays > small_terms.limit
    and opening_cash - next.pays > small_terms.limit
}

// How many stops a courier gets through before their cash goes out of bounds.
fn stops_made(opening_cash: Int, stops: [Stop], attempt: Attempt?) -> Int {
  var cash = opening_cash
  for at, stop in stops {
    if attempt is some(errand) and errand.before_stop == at {
      cash += errand.moved
      if cash < 0 or (cash > small_terms.limit and not may_stay_over(errand, opening_cash, stop)) {
        return at
      }
    }

    if stop.pays > max(cash, 0) { return at }
    cash += stop.receives - stop.pays
    if cash < 0 or cash > small_terms.limit { return at }
  }

  stops.size
}

// All the places are on one street, so a distance is a difference of latitudes.
fn extra_distance(stops: [Stop], attempt: Attempt) -> Int {
  path = [block(1).latitude] + stops.map(stop => stop.place.latitude)
  (from, to) = (path[attempt.before_stop], path[attempt.before_stop + 1])
  via = attempt.point.place.latitude
  (via - from).abs() + (to - via).abs() - (to - from).abs()
}

fn every_attempt(stop_count: Int) -> List<Attempt> {
  var attempts = List<Attempt>()
  for before_stop in 0..stop_count {
    for point in points {
      for amount in 1..=13 {
        attempts.push(Attempt {
          point,
          before_stop,
          moved: if point.takes_deposits { -amount } else { amount },
        })
      }
    }
  }

  attempts
}

fn check_advice(cash: Int, stops: [Stop], attempts: [Attempt]) {
  advice = advise(cash, stops, small_terms, block(1), points) else panic("the amounts are small")
  unaided = stops_made(cash, stops, none)
  if unaided == stops.size {
    expect advice is :carry_on or (advice is :go(errand) and not errand.is_urgent)
    return
  }

  best = attempts.min_by(
    attempt => (
      -stops_made(cash, stops, attempt),
      extra_distance(stops, attempt),
      attempt.before_stop,
    )
  ) else panic("there are attempts")
  if stops_made(cash, stops, best) <= unaided {
    expect advice is :stuck(breach) and breach.stop == unaided
    return
  }

  :go(errand) = advice else panic("an errand would help")
  moved = if errand.kind is :deposit { -errand.amount } else { errand.amount }
  chosen = Attempt { point: errand.point, before_stop: errand.before_stop, moved }
  expect stops_made(cash, stops, chosen) == stops_made(cash, stops, best)
  expect (chosen.point, chosen.before_stop) == (best.point, best.before_stop)
}

fn stops_on(at: Int) -> List<Stop> {
  [
    buy(0, at),
    buy(1, at),
    buy(3, at),
    buy(5, at),
    buy(6, at),
    sell(1, at),
    sell(3, at),
    sell(5, at),
    sell(6, at),
    sell(1, at, change: 3),
  ]
}

test "no errand gets a courier further, or as far with a shorter detour" {
  blocks = routes[each(0..routes.size)]
  attempts = every_attempt(blocks.size)
  cash = each(-2..=13)
  for first in stops_on(blocks[0]) {
    for second in stops_on(blocks[1]) {
      for third in stops_on(blocks[2]) { check_advice(cash, [first, second, third], attempts) }
    }
  }
}
