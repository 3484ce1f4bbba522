// One courier's cash, and the reports and repayments that it's made of.

part statements

import bytes { Bytes }
import ./money { Balance, Pesos, max_balance, max_pesos }

pub table EntryKind | is_inflow: Bool | is_notice: Bool {
  pickup            | false           | false
  handover          | true            | false
  deposit           | false           | true
  change            | true            | true
}

fn EntryKind.signed(self, amount: Int) -> Int {
  require -max_pesos <= amount <= max_pesos

  if @is_inflow { amount } else { -amount }
}

// Reports with the same key are about the same event. The reference is an order's id for a pickup
// or a handover, and a notice's id for a deposit or for change.
pub data EntryKey { kind: EntryKind, reference: Text }

pub fn pickup_key(order: Str) -> EntryKey { EntryKey { kind: :pickup, reference: order } }

// How a courier is repaid. `from_cash` has them keep some of the cash that they carry.
pub type Way = by_transfer | from_cash

// How much of one order's purchase has been repaid, in each way.
pub data Repaid { by_transfer: Pesos = 0, from_cash: Pesos = 0 }

pub fn Repaid.total(self) -> Int { @by_transfer + @from_cash }

pub type Ledger {
  pub readonly opening_cash: Pesos,
  pub readonly cash: Balance,
  pub readonly entries: Map<EntryKey, Pesos>,
  pub readonly repaid: Map<Text, Repaid> = Map(),
  // Oldest first.
  pub readonly statements: List<Statement> = [],
}
  // Each event is in the cash exactly once.
  claim @cash
    == @opening_cash
      + @entries.entry_list().sum(entry => effect(entry.key.kind, entry.value))
      - @repaid.values().sum(repaid => repaid.from_cash)

  // No more is repaid for an order than was paid for it.
  claim every order, repaid in @repaid {
    @entries.get(EntryKey { kind: :pickup, reference: order }) is some(paid)
      and repaid.by_transfer + repaid.from_cash <= paid
  }

  // Each statement adds up, and opens with the cash that the one before closed with.
  claim every i, made in @statements {
    made.closing_cash == made.opening_cash + made.net()
      and made.opening_cash == if i == 0 { @opening_cash } else { @statements[i - 1].closing_cash }
  }

pub Ledger is Bytes

// The cash would be too large to count. A method that fails with this has changed nothing.
pub data CashOutOfRange {}

// What the claims say that a report does to the cash. It's kept apart from `signed`, which the code
// uses, so that one slip can't change both.
pub spec fn effect(kind: EntryKind, amount: Int) -> Int {
  match kind {
    :handover | :change => amount
    :pickup | :deposit => -amount
  }
}

pub fn Ledger.new(opening_cash: Pesos) -> Ledger {
  Ledger { opening_cash, cash: opening_cash, entries: Map() }
}

// Counts a new event. The money has already moved, so no limit of the courier's applies here.
pub fn Ledger.record(edit self, key: EntryKey, amount: Pesos) fails CashOutOfRange {
  proved require not @entries.has(key)
  claim if -max_balance <= old @cash + effect(key.kind, amount) <= max_balance {
    succeeds and @cash == old @cash + effect(key.kind, amount)
  } else {
    fails and identical(self, old self)
  }

  claim if succeeds { @entries.get(key) == amount }
  claim every other: EntryKey {
    other == key or @entries.get(other) == (old @entries).get(other)
  }

  @cash = Balance.of(@cash + key.kind.signed(amount)) else fail CashOutOfRange {}
  @entries[key] = amount
}

// All that has been reported of one kind.
spec fn Ledger.all_reported(self, kind: EntryKind) -> Int {
  @entries.entry_list().sum(entry => if entry.key.kind == kind { entry.value } else { 0 })
}

// Whether this is an earlier ledger with just one event's amount changed, and with the difference
// in its cash and in that kind's total.
pub spec fn Ledger.is_corrected(self, before: Ledger, key: EntryKey, right: Int) -> Bool {
  recorded = before.entries.get(key) else return false
  difference = right - recorded
  @entries.get(key) == right
    and @entries.keys() == before.entries.keys()
    and @cash == before.cash + effect(key.kind, difference)
    and @opening_cash == before.opening_cash
    and identical(@repaid, before.repaid)
    and (every other: EntryKey {
      other == key or @entries.get(other) == before.entries.get(other)
    })
    and every kind: EntryKind {
      @all_reported(kind)
        == before.all_reported(kind) + if kind == key.kind { difference } else { 0 }
    }
}

// Gives an event that was counted its right amount. It keeps its place among the entries, and so
// among the debts.
pub fn Ledger.correct(edit self, key: EntryKey, right: Pesos) fails CashOutOfRange {
  proved require @entries.has(key)
  proved require key.kind is not :pickup or right >= @repaid_for(key.reference).total()
  claim succeeds
    == (-max_balance <= old @cash + effect(key.kind, right - (old @entries)[key]) <= max_balance)
  claim if succeeds { @is_corrected(old self, key, right) } else { identical(self, old self) }

  difference = right - @entries[key]
  @cash = Balance.of(@cash + key.kind.signed(difference)) else fail CashOutOfRange {}
  @entries[key] = right
}

pub fn Ledger.correct_opening_cash(edit self, right: Pesos) fails CashOutOfRange {
  proved require @statements.is_empty()

  @cash = Balance.of(@cash + right - @opening_cash) else fail CashOutOfRange {}
  @opening_cash = right
}

// Whether this is an earlier ledger without one event, and with the others in the same order. Its
// cash, totals and repayments are as they were.
pub spec fn Ledger.has_taken_back(self, before: Ledger, key: EntryKey) -> Bool {
  not @entries.has(key)
    and @entries.entry_list() == before.entries.entry_list().filter(entry => entry.key != key)
    and (every other: EntryKey {
      other == key or @entries.get(other) == before.entries.get(other)
    })
    and @cash == before.cash
    and @opening_cash == before.opening_cash
    and (every order: Text { @repaid_for(order) == before.repaid_for(order) })
    and every figure: Figure { @all_counted(figure) == before.all_counted(figure) }
}

// Removes an event whose amount is zero.
pub fn Ledger.take_back_report(edit self, key: EntryKey) {
  proved require @entries.get(key) == 0
  claim @has_taken_back(old self, key)

  // `swap_remove` would move the last entry, and so change the order of the debts.
  @entries.retain((other, _) => other != key)

  // If its repayments were all reversed, the order is still there, with zeros.
  if key.kind is :pickup { @repaid.swap_remove(key.reference) }
}

// What stands repaid for an order, in each way.
pub fn Ledger.repaid_for(self, order: Str) -> Repaid { @repaid.get(order) else Repaid {} }

// All that has been repaid in one way, whichever orders it was for.
pub spec fn Ledger.all_repaid(self, way: Way) -> Int {
  match way {
    :by_transfer => @repaid.values().sum(repaid => repaid.by_transfer)
    :from_cash => @repaid.values().sum(repaid => repaid.from_cash)
  }
}

// Whether this is an earlier ledger with just that much more repaid, in that way.
pub spec fn Ledger.has_repaid_since(self, before: Ledger, amount: Int, way: Way) -> Bool {
  kept = if way is :from_cash { amount } else { 0 }
  @all_repaid(:from_cash) == before.all_repaid(:from_cash) + kept
    and @all_repaid(:by_transfer) == before.all_repaid(:by_transfer) + amount - kept
    and @cash == before.cash - kept
    and @opening_cash == before.opening_cash
    and identical(@entries, before.entries)
}

// Whether all that an earlier ledger had repaid by transfer is still there, for the same orders.
pub spec fn Ledger.keeps_transfers(self, before: Ledger) -> Bool {
  every order: Text {
    @repaid_for(order).by_transfer >= before.repaid_for(order).by_transfer
  }
}

pub fn Ledger.repay(edit self, order: Str, amount: Pesos, way: Way) {
  proved require @entries.get(pickup_key(order)) is some(paid)
    and @repaid_for(order).total() + amount <= paid
  proved require way is :by_transfer or amount <= @cash
  claim @has_repaid_since(old self, amount, way) and @statements == old @statements
  claim @repaid_for(order).total() == (old self).repaid_for(order).total() + amount
    and @keeps_transfers(old self)
  claim every other: Text {
    other == order or @repaid.get(other) == (old @repaid).get(other)
  }

  edit repaid = @repaid.get_or_insert(order, Repaid {})
  match way {
    :by_transfer => repaid.by_transfer += amount
    :from_cash => {
      repaid.from_cash += amount
      @cash -= amount
    }
  }
}

// Whether this is an earlier ledger with just that much less repaid from cash, all for one order.
pub spec fn Ledger.has_reversed(self, before: Ledger, order: Str, amount: Int) -> Bool {
  @has_repaid_since(before, -amount, :from_cash)
    and @repaid_for(order).total() == before.repaid_for(order).total() - amount
    and every other: Text {
      other == order or @repaid.get(other) == before.repaid.get(other)
    }
}

// Puts back in the cash what was repaid from it for an order.
pub fn Ledger.reverse_repayment(edit self, order: Str, amount: Pesos) fails CashOutOfRange {
  proved require 0 < amount <= @repaid_for(order).from_cash
  claim succeeds == (old @cash + amount <= max_balance)
  claim if succeeds { @has_reversed(old self, order, amount) } else { identical(self, old self) }

  @cash = Balance.of(@cash + amount) else fail CashOutOfRange {}
  @repaid[order].from_cash -= amount
}
