// Enrolling couriers, setting their terms and shifts, and showing where they stand.

part of steward

export fn Steward.enroll(edit self, courier: Str, terms: Terms, cash: Pesos) fails Problem {
  claim fails == (old @couriers).has(courier)
  claim if succeeds {
    @couriers.get(courier) is some(added)
      and added.ledger.cash == cash
      and added.terms == terms
      and added.ledger.entries.is_empty()
      and added.ledger.repaid.is_empty()
      and added.ledger.statements.is_empty()
      and added.stops.is_empty()
      and added.is_on_shift
  }

  claim @changed_only(courier, old self)

  if @couriers.has(courier) { fail :already_enrolled }
  @couriers[courier] = Courier.new(terms, cash)
}

// Orders that were approved under the old terms stay on the route.
export fn Steward.set_terms(edit self, courier: Str, terms: Terms) fails Problem {
  claim if (old @couriers).get(courier) is some(before) {
    succeeds and identical(@couriers.get(courier), some(Courier { ..before, terms }))
  } else {
    fails :unknown_courier
  }

  claim @changed_only(courier, old self)

  edit found = @couriers.get(courier) else fail :unknown_courier
  found.terms = terms
}

// Starts or ends a courier's shift. They keep their stops either way.
export fn Steward.set_shift(edit self, courier: Str, is_on_shift: Bool) fails Problem {
  claim if (old @couriers).get(courier) is some(before) {
    succeeds and identical(@couriers.get(courier), some(Courier { ..before, is_on_shift }))
  } else {
    fails :unknown_courier
  }

  claim @changed_only(courier, old self)

  edit found = @couriers.get(courier) else fail :unknown_courier
  found.is_on_shift = is_on_shift
}

pub data Standing {
  cash: Balance,
  terms: Terms,
  stops: List<Stop>,
  // The cash that the courier will leave each of the stops with.
  projected: List<Balance>,
  is_on_shift: Bool,
}

export fn Steward.standing(self, courier: Str) -> Standing fails Problem {
  claim succeeds
    == (@couriers.get(courier) is some(shown) and is_countable(shown.ledger.cash, shown.stops))
  claim if succeeds {
    @couriers.get(courier) is some(shown)
      and result.cash == shown.ledger.cash
      and result.terms == shown.terms
      and result.stops == shown.stops
      and result.is_on_shift == shown.is_on_shift
      and result.projected.size == shown.stops.size
      and every i, cash in result.projected {
        cash == cash_after(result.cash, shown.stops[..i + 1])
      }
  }

  found = @couriers.get(courier) else fail :unknown_courier
  projected = project(found.ledger.cash, found.stops) else fail :balance_out_of_range
  Standing {
    cash: found.ledger.cash,
    terms: found.terms,
    stops: found.stops,
    projected: projected[1..],
    is_on_shift: found.is_on_shift,
  }
}
