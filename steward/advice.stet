// Advising a courier to deposit or collect change. src/errands.stet chooses the errand.

part of steward

// Replaces the cash points with those that are open now.
export fn Steward.set_cash_points(edit self, points: [CashPoint]) {
  claim @cash_points == points

  @cash_points = points
}

// Says what a courier who is at `here` should do about their cash. Advice reserves nothing, and no
// offer counts on an errand until its notice is reported.
export fn Steward.advise(self, courier: Str, here: Place) -> Advice fails Problem {
  claim succeeds
    == (@couriers.get(courier) is some(advised)
      and is_countable(advised.ledger.cash, advised.stops))
  claim if succeeds and @couriers.get(courier) is some(advised) {
    Courier { ledger, stops, .. } = advised
    terms = advised.terms_to_meet(unpaid(@debts(courier)))
    is_fine = is_safe(ledger.cash, stops, terms.limit)
      and terms.low <= cash_after(ledger.cash, stops) <= terms.high
    (result is :carry_on) == is_fine
      and result.has_true_excuse(ledger.cash, stops, terms, @cash_points)
      and if result is :go(errand) {
        errand.is_sound(ledger.cash, stops, terms, @cash_points)
          and errand.goes_furthest(ledger.cash, stops, terms.limit)
          and errand.ends_nearest_target(ledger.cash, stops, terms)
          and errand.is_nearest(here, stops, @cash_points)
      }
  }

  // Nobody is told that an errand can wait if they'd get to it over their limit or below zero.
  claim if succeeds and result is :go(errand) and @couriers.get(courier) is some(advised) {
    arrival = cash_after(advised.ledger.cash, advised.stops.first_items(errand.before_stop))
    errand.is_urgent or 0 <= arrival <= advised.terms.limit
  }

  found = @couriers.get(courier) else fail :unknown_courier
  goal = if found.is_on_shift {
    found.terms
  } else {
    found.off_shift_terms(still_owed(@debts(courier)))
  }

  errands.advise(found.ledger.cash, found.stops, goal, here, @cash_points)
    else fail :balance_out_of_range
}
