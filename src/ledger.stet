// One courier's cash, and the reports that it's made of.

import bytes { Bytes }
import ./money { Balance, Pesos, max_balance }

pub table EntryKind | is_inflow: Bool | is_notice: Bool {
  pickup            | false           | false
  handover          | true            | false
  deposit           | false           | true
  change            | true            | true
}

// Reports with the same key are about the same event. The reference is an order's id for a pickup
// or a handover, and a notice's id for a deposit or for change.
pub data EntryKey { kind: EntryKind, reference: Text }

pub type Ledger {
  pub readonly opening_cash: Pesos,
  pub readonly cash: Balance,
  pub readonly entries: Map<EntryKey, Pesos>,
}
  // Each event is in the cash exactly once.
  claim @cash
    == @opening_cash + @entries.entry_list().sum(entry => effect(entry.key.kind, entry.value))

pub Ledger is Bytes

pub type LedgerProblem = conflict | out_of_range

pub spec fn effect(kind: EntryKind, amount: Int) -> Int {
  match kind {
    :handover | :change => amount
    :pickup | :deposit => -amount
  }
}

pub fn Ledger.new(opening_cash: Pesos) -> Ledger {
  Ledger { opening_cash, cash: opening_cash, entries: Map() }
}

// Returns false for a repeat. The money has already moved, so no limit of the courier's applies
// here.
pub fn Ledger.record(edit self, key: EntryKey, amount: Pesos) -> Bool fails LedgerProblem {
  claim if (old @entries).get(key) is some(recorded) {
    identical(self, old self) and if recorded == amount { succeeds and not result } else { fails }
  } else if -max_balance <= old @cash + effect(key.kind, amount) <= max_balance {
    succeeds and result and @cash == old @cash + effect(key.kind, amount)
  } else {
    fails and identical(self, old self)
  }

  claim if succeeds { @entries.get(key) == amount }
  claim every other: EntryKey {
    other == key or @entries.get(other) == (old @entries).get(other)
  }

  if @entries.get(key) is some(recorded) {
    if recorded != amount { fail :conflict }
    return false
  }

  moved = if key.kind.is_inflow { amount } else { -amount }
  @cash = Balance.of(@cash + moved) else fail :out_of_range
  @entries[key] = amount
  true
}
