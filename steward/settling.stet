// Settling with a courier at the end of a shift, and listing their statements.

part of steward

// A caller can't get at the statement without seeing whether anything was settled.
pub type Settlement =
  | made(Statement)
  // The courier has a statement of that name already, and nothing changed.
  | repeated(Statement)

// Repays what a courier's cash covers of their debts, and returns a statement of everything since
// their last. A name that they have used gives the statement that it gave then, as a repeat.
export fn Steward.settle(edit self, courier: Str, name: Str) -> Settlement fails Problem {
  claim if (old @couriers).get(courier) is some(before) {
    debts = (old self).debts(courier)
    if before.ledger.statements.first_where(made => made.name == name) is some(made) {
      succeeds and result == :repeated(made) and identical(self, old self)
    } else if before.is_on_shift {
      fails :on_shift
    } else if not before.stops.is_empty() {
      fails :stops_left
    } else if not before.can_be_stated(debts) {
      fails :balance_out_of_range
    } else {
      succeeds
        and result is :made(made)
        and made.name == name
        and @couriers[courier].is_settled(before, debts, made)
    }
  } else {
    fails :unknown_courier
  }

  claim @changed_only(courier, old self)

  // Nobody is told that a courier was settled with, unless that left a statement of the cash they
  // have now.
  claim if succeeds and result is :made(made) {
    @couriers[courier].ledger.statements == (old @couriers)[courier].ledger.statements + [made]
      and made.closing_cash == @couriers[courier].ledger.cash
  }

  // It never takes cash below zero, or any from a courier who has a stop left.
  claim if (old @couriers).get(courier) is some(before) {
    @couriers.get(courier) is some(after)
      and (after.ledger.cash == before.ledger.cash
        or (after.ledger.cash >= 0 and after.stops.is_empty()))
  }

  found = @couriers.get(courier) else fail :unknown_courier
  if found.ledger.statements.first_where(made => made.name == name) is some(made) {
    return :repeated(made)
  }

  if found.is_on_shift { fail :on_shift }
  if not found.stops.is_empty() { fail :stops_left }

  debts = @debts(courier)
  statement = @couriers[courier].settle(name, debts) else fail :balance_out_of_range
  :made(statement)
}

// A courier's statements, oldest first.
export fn Steward.statements(self, courier: Str) -> List<Statement> fails Problem {
  claim fails == not @couriers.has(courier)
  claim if succeeds { result == @couriers[courier].ledger.statements }

  found = @couriers.get(courier) else fail :unknown_courier
  found.ledger.statements
}
