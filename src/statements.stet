// What settling with a courier puts on record.

import ./money { Balance }

// Everything that was counted for a courier since their previous statement, or since they were
// enrolled. Transfers don't pass through their cash. Correcting a report that's on an earlier
// statement puts the difference into its total, which may then be below zero. So does taking back
// a repayment.
pub data Statement {
  name: Text,
  opening_cash: Balance,
  handovers: Int = 0,
  change: Int = 0,
  pickups: Int = 0,
  deposits: Int = 0,
  repaid_from_cash: Int = 0,
  transfers: Int = 0,
  closing_cash: Balance,
  still_owed: Int = 0,
}

// How much its totals say that the cash rose by.
pub spec fn Statement.net(self) -> Int {
  @handovers + @change - @pickups - @deposits - @repaid_from_cash
}

// The totals that a statement has, each of one kind of report or repayment.
pub type Figure = handovers | change | pickups | deposits | repaid_from_cash | transfers

pub fn Statement.total(self, figure: Figure) -> Int {
  match figure {
    :handovers => @handovers
    :change => @change
    :pickups => @pickups
    :deposits => @deposits
    :repaid_from_cash => @repaid_from_cash
    :transfers => @transfers
  }
}
