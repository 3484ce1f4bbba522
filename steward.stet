// Decides which couriers can take cash orders, and when they should deposit or collect change. It
// also keeps count of their cash, records and repays what they're owed, and settles their shifts.
//
// This file has the state and the rules that every call keeps. Each part has one subject's calls.
//
// Three things can be undone, and each has its own word. An order is withdrawn, a report is taken
// back, and a repayment is reversed.

// A panic would cost the dispatch service every courier's state.
must not panic

part steward/couriers
part steward/orders
part steward/advice
part steward/reports
part steward/corrections
part steward/taking_back
part steward/debts
part steward/repayments
part steward/settling
part steward/snapshots

import bytes { Bytes }
import crc
import ./src/courier { Courier, Debt, still_owed, unpaid }
import ./src/errands { Advice, CashPoint }
import ./src/ledger { EntryKey, EntryKind, Statement, Way, effect }
import ./src/money { Balance, Pesos, max_balance }
import ./src/orders { Order, Placement }
import ./src/places { Place }
import ./src/route {
  Breach, Stop, can_spare, cash_after, first_breach, is_countable, is_never_short, is_safe, project,
}
import ./src/terms { Terms }

// A call that fails has changed nothing.
pub type Problem =
  | unknown_courier
  | already_enrolled
  // The placement puts the handover before the pickup.
  | bad_placement
  // The same event or repayment was counted before, with another amount, courier, way or order.
  // For a correction, the amount on record isn't the one that it names.
  | conflict
  | balance_out_of_range
  | not_theirs
  // The courier has already picked the order up or handed it over.
  | already_started
  | bad_snapshot
  | more_than_owed
  // A repayment from cash would leave the courier below zero, or short at one of their stops.
  | needs_cash
  | on_shift
  | stops_left
  | no_such_report
  // A correction would take a pickup below what stands repaid for its order.
  | already_repaid
  // A report has to be corrected to zero before it's taken back.
  | not_zero
  // Taking a report back would withdraw its order, and so take a debt off another courier's list.
  | would_lose_debt
  // It's more than stands repaid from cash for that order.
  | more_than_repaid
  // The opening cash is on a statement, which can't change.
  | already_settled

pub type Receipt =
  | counted
  // It was counted, but the stop wasn't on the courier's route.
  | unplanned
  // It had been counted before, and nothing changed.
  | repeated

// Most of the claims below say which calls may change what. They cover every method, including any
// that's added later, and Stet only allows such claims here. The rules of each call are with that
// call, in its part.
pub type Steward {
  couriers: Map<Text, Courier>,
  // The courier that each order was approved for.
  holders: Map<Text, Text>,
  // The courier that each notice of a deposit or of change was counted for.
  notices: Map<EntryKey, Text>,
  canceled: Set<Text>,
  cash_points: List<CashPoint>,
  // Each repayment that was counted, by its id.
  repayments: Map<Text, Repayment> = Map(),
  // Each reversal of a repayment, by its own id.
  reversals: Map<Text, Reversal> = Map(),
}
  // No notice is in two couriers' cash.
  claim every id, courier in @couriers {
    every key, _ in courier.ledger.entries {
      if key.kind is :deposit | :change { @notices.get(key) == id }
    }
  }

  // An order's stops are on one route at most, and on none once it's canceled.
  claim every id, courier in @couriers {
    every stop in courier.stops {
      @holders.get(stop.order) == id and not @canceled.has(stop.order)
    }
  }

  // ---- Every call ----

  // A call that fails has changed nothing.
  claim every method {
    if fails { identical(self, old self) }
  }

  // ---- Couriers ----

  // Only `enroll` adds a courier.
  claim every method except [enroll] {
    every id, _ in @couriers { (old @couriers).has(id) }
  }

  // Only `set_terms` changes a courier's terms.
  claim every method except [set_terms] {
    every id, before in old @couriers {
      @couriers.get(id) is some(after) and after.terms == before.terms
    }
  }

  // Only `set_shift` starts or ends a shift.
  claim every method except [set_shift] {
    every id, before in old @couriers {
      @couriers.get(id) is some(after) and after.is_on_shift == before.is_on_shift
    }
  }

  // ---- Orders and routes ----

  // No approval overlooks a stop that's still to come, or counts on one that won't be made. This
  // isn't a claim on the state, because `load` would have to test that for every order ever given.
  claim every method {
    if (old self).has_true_routes() { @has_true_routes() }
  }

  // No other call touches a route.
  claim every method except [offer, report, take_back_report, cancel, withdraw] {
    every id, before in old @couriers {
      @couriers.get(id) is some(after) and after.stops == before.stops
    }
  }

  // No other call changes who has an order.
  claim every method except [offer, take_back_report, withdraw] {
    identical(@holders, old @holders)
  }

  // Only `cancel` makes an order canceled.
  claim every method except [cancel] { identical(@canceled, old @canceled) }

  // A cancellation is never undone.
  claim every method {
    every order in old @canceled { @canceled.has(order) }
  }

  // ---- Advice ----

  // Only `set_cash_points` changes where a courier may be sent.
  claim every method except [set_cash_points] { @cash_points == old @cash_points }

  // ---- Cash, reports and corrections ----

  // No other call touches a courier's cash, or what it's made of.
  claim every method except [
    report,
    correct,
    correct_opening_cash,
    take_back_report,
    repay,
    reverse_repayment,
    settle,
  ] {
    every id, before in old @couriers {
      @couriers.get(id) is some(after) and identical(after.ledger, before.ledger)
    }
  }

  // Only `correct_opening_cash` changes what a courier started with.
  claim every method except [correct_opening_cash] {
    every id, before in old @couriers {
      @couriers.get(id) is some(after) and after.ledger.opening_cash == before.ledger.opening_cash
    }
  }

  // A report that was counted stays on record, unless it's taken back.
  claim every method except [take_back_report] {
    every id, before in old @couriers {
      @couriers.get(id) is some(after)
        and every key, _ in before.ledger.entries { after.ledger.entries.has(key) }
    }
  }

  // Only a correction changes an amount that's still counted.
  claim every method except [correct, take_back_report] {
    every id, before in old @couriers {
      @couriers.get(id) is some(after)
        and every key, amount in before.ledger.entries { after.ledger.entries.get(key) == amount }
    }
  }

  // Only a report uses up a notice's id, and only taking it back frees one.
  claim every method except [report, take_back_report] { identical(@notices, old @notices) }

  // ---- Debts and repayments ----

  // Only a correction changes a debt's amount, or takes it away.
  claim every method except [correct] {
    every courier: Text, order: Text, amount: Pesos {
      if (old self).owes(courier, order, amount) { @owes(courier, order, amount) }
    }
  }

  // No courier is repaid more for an order than they're owed for it.
  claim every method {
    if (old self).repays_only_debts() { @repays_only_debts() }
  }

  // What has been repaid for an order stays with it, unless it's reversed.
  claim every method except [reverse_repayment] {
    every id, before in old @couriers {
      @couriers.get(id) is some(after) and every order: Text {
        after.ledger.repaid_for(order).total() >= before.ledger.repaid_for(order).total()
      }
    }
  }

  // A transfer is final.
  claim every method {
    every id, before in old @couriers {
      @couriers.get(id) is some(after) and after.ledger.keeps_transfers(before.ledger)
    }
  }

  // Only `repay` uses up a repayment's id.
  claim every method except [repay] { identical(@repayments, old @repayments) }

  // Only `reverse_repayment` uses up a reversal's id.
  claim every method except [reverse_repayment] { identical(@reversals, old @reversals) }

  // ---- Settling ----

  // Only settling adds a statement, and none is ever changed.
  claim every method except [settle] {
    every id, before in old @couriers {
      @couriers.get(id) is some(after) and after.ledger.statements == before.ledger.statements
    }
  }

// Whether every courier but this one is just as they were, or still isn't enrolled.
spec fn Steward.changed_only(self, courier: Str, before: Steward) -> Bool {
  every other: Text {
    other == courier or identical(@couriers.get(other), before.couriers.get(other))
  }
}

export fn Steward.new() -> Steward {
  claim result.couriers.is_empty() and result.holders.is_empty() and result.notices.is_empty()
  claim result.canceled.is_empty() and result.cash_points.is_empty()
  claim result.repayments.is_empty() and result.reversals.is_empty()
  claim result.has_true_routes() and result.repays_only_debts()

  Steward { couriers: Map(), holders: Map(), notices: Map(), canceled: Set(), cash_points: [] }
}
