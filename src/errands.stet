// Chooses when and where a courier should deposit or collect change, and how much.

import ./money { Pesos }
import ./route { Stop, cash_after, is_safe }
import ./terms { Terms }

// The cash to set out with, and how many stops it lasts for.
data Provision { cash: Pesos, stops_covered: Size }

// Finds the cash that keeps as many of these stops within bounds as any amount could. If several
// amounts cover them all, it picks the one that ends nearest the target.
fn provision_for(stops: [Stop], terms: Terms) -> Provision {
  claim result.cash <= terms.limit and result.stops_covered <= stops.size
  claim is_safe(result.cash, stops[..result.stops_covered], terms.limit)
  claim if result.stops_covered < stops.size {
    every cash in 0..=terms.limit {
      not is_safe(cash, stops[..result.stops_covered + 1], terms.limit)
    }
  }

  // Any amount from `least` to `most` covers the stops so far, which change it by `net`.
  var least: Pesos = 0, most: Pesos = terms.limit, net = 0
  for at, stop in stops {
    invariant least <= most <= terms.limit and 0 <= least + net and most + net <= terms.limit
    invariant net == cash_after(0, stops[..at])
    invariant every cash in 0..=terms.limit {
      is_safe(cash, stops[..at], terms.limit) == (least <= cash <= most)
    }

    needed = stop.least_cash() - net
    allowed = stop.most_cash(terms.limit) - net

    // If this stop will take another errand, leave that one as little to do as possible.
    if needed > most { return Provision { cash: most, stops_covered: at } }
    if allowed < max(least, needed) { return Provision { cash: least, stops_covered: at } }

    least = max(least, needed)
    most = min(most, allowed)
    net += stop.net()
  }

  Provision { cash: (terms.target - net).clamp(least, most), stops_covered: stops.size }
}
