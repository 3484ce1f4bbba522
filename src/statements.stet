// What settling with a courier puts on record, and how that's worked out from their ledger.

part of ledger

// Everything that was counted for a courier since their previous statement, or since they were
// enrolled. Transfers don't pass through their cash. Correcting a report that's on an earlier
// statement puts the difference into its total, which may then be below zero. So does reversing
// a repayment.
pub data Statement {
  name: Text,
  opening_cash: Balance,
  handovers: Int = 0,
  change: Int = 0,
  pickups: Int = 0,
  deposits: Int = 0,
  repaid_from_cash: Int = 0,
  transfers: Int = 0,
  closing_cash: Balance,
  still_owed: Int = 0,
}

// How much its totals say that the cash rose by.
pub spec fn Statement.net(self) -> Int {
  @handovers + @change - @pickups - @deposits - @repaid_from_cash
}

// The totals that a statement has, each of one kind of report or repayment.
pub type Figure = handovers | change | pickups | deposits | repaid_from_cash | transfers

pub fn Statement.total(self, figure: Figure) -> Int {
  match figure {
    :handovers => @handovers
    :change => @change
    :pickups => @pickups
    :deposits => @deposits
    :repaid_from_cash => @repaid_from_cash
    :transfers => @transfers
  }
}

// One figure's total since the courier was enrolled.
pub spec fn Ledger.all_counted(self, figure: Figure) -> Int {
  match figure {
    :handovers => @all_reported(:handover)
    :change => @all_reported(:change)
    :pickups => @all_reported(:pickup)
    :deposits => @all_reported(:deposit)
    :repaid_from_cash => @all_repaid(:from_cash)
    :transfers => @all_repaid(:by_transfer)
  }
}

// The same figure, added up over the statements.
pub spec fn Ledger.all_stated(self, figure: Figure) -> Int {
  @statements.sum(made => made.total(figure))
}

// The bounds here and in `unstated` only show that the sums fit in an i128.
fn Ledger.lifetime_total(self, figure: Figure) -> i128 {
  claim result == @all_counted(figure) and 0 <= result <= 1 << 100

  match figure {
    :handovers => @lifetime_reported(:handover)
    :change => @lifetime_reported(:change)
    :pickups => @lifetime_reported(:pickup)
    :deposits => @lifetime_reported(:deposit)
    :repaid_from_cash => @lifetime_repaid(:from_cash)
    :transfers => @lifetime_repaid(:by_transfer)
  }
}

fn Ledger.lifetime_reported(self, kind: EntryKind) -> i128 {
  claim result == @all_reported(kind)

  var total = i128(0)
  for key, amount in @entries {
    if key.kind == kind { total += amount }
  }

  total
}

fn Ledger.lifetime_repaid(self, way: Way) -> i128 {
  claim result == @all_repaid(way)

  var total = i128(0)
  for _, repaid in @repaid {
    total += if way is :from_cash { repaid.from_cash } else { repaid.by_transfer }
  }

  total
}

// The part of a figure that's on no statement yet. It's worked out, so that a report has no running
// total to overflow, and a snapshot from before statements needs no upgrade.
fn Ledger.unstated(self, figure: Figure) -> i128 {
  claim result == @all_counted(figure) - @all_stated(figure) and result.abs() <= 1 << 120

  var left = @lifetime_total(figure)
  for at, statement in @statements {
    invariant (left - @all_counted(figure)).abs() <= at * (1 << 63)

    left -= statement.total(figure)
  }

  left
}

// What the next statement has to show, once `kept` more has been repaid from cash.
pub spec fn Ledger.due(self, figure: Figure, kept: Int) -> Int {
  @all_counted(figure) - @all_stated(figure) + if figure is :repaid_from_cash { kept } else { 0 }
}

spec fn Ledger.is_next(self, made: Statement, kept: Int) -> Bool {
  made.opening_cash == (@statements.last()?.closing_cash else @opening_cash)
    and made.closing_cash == @cash - kept
    and every figure: Figure { made.total(figure) == @due(figure, kept) }
}

pub spec fn fits(total: Int) -> Bool { Int.min_value() <= total <= Int.max_value() }

// The next statement, as it will be once `kept` more has been repaid from cash. Returns none if a
// figure is too large to count.
pub fn Ledger.draft(self, name: Str, kept: Balance, still_owed: i128) -> Statement? {
  proved require 0 <= kept <= max(@cash, 0)
  claim if result is some(made) {
    made.name == name and made.still_owed == still_owed and @is_next(made, kept)
  }

  claim (result is not none)
    == (fits(still_owed) and every figure: Figure { fits(@due(figure, kept)) })

  Statement {
    name,
    opening_cash: @statements.last()?.closing_cash else @opening_cash,
    handovers: try Int.of(@unstated(:handovers)),
    change: try Int.of(@unstated(:change)),
    pickups: try Int.of(@unstated(:pickups)),
    deposits: try Int.of(@unstated(:deposits)),
    repaid_from_cash: try Int.of(@unstated(:repaid_from_cash) + kept),
    transfers: try Int.of(@unstated(:transfers)),
    closing_cash: @cash - kept,
    still_owed: try Int.of(still_owed),
  }
}

pub fn Ledger.add_statement(edit self, statement: Statement) {
  proved require @is_next(statement, 0)
  claim @statements == old @statements + [statement]
  claim every figure: Figure { @all_stated(figure) == @all_counted(figure) }

  proof @cash_by_figures()
  proof @closing_by_figures(@statements.size)
  @statements.push(statement)
}

proof fn Ledger.cash_by_figures(self) {
  claim @cash
    == @opening_cash
      + @all_counted(:handovers)
      + @all_counted(:change)
      - @all_counted(:pickups)
      - @all_counted(:deposits)
      - @all_counted(:repaid_from_cash)
}

proof fn Ledger.closing_by_figures(self, count: Int) {
  spec made = @statements[..count]

  require 0 <= count <= @statements.size

  claim (made.last()?.closing_cash else @opening_cash)
    == @opening_cash
      + made.sum(one => one.total(:handovers))
      + made.sum(one => one.total(:change))
      - made.sum(one => one.total(:pickups))
      - made.sum(one => one.total(:deposits))
      - made.sum(one => one.total(:repaid_from_cash))

  if count > 0 { @closing_by_figures(count - 1) }
}
