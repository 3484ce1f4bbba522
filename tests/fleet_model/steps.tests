// The steps that are generated, and the small world that they happen in.

import /src/ledger { EntryKind, Way }
import /src/money { Pesos }
import /src/terms { Terms }

// There are few ids and amounts, so that steps often meet each other and the bounds.
pub type Who = ana | beto
pub type Id = a | b | c | d
pub type Amount = Int where 0 <= it <= 6
pub type Payout = Int where 1 <= it <= 6
pub type Position = Int where 0 <= it <= 4
pub type Delay = Int where 0 <= it <= 3

pub table Grade | low: Amount | target: Amount | high: Pesos | limit: Pesos {
  usual         | 2           | 5              | 8           | 10
  tight         | 0           | 1              | 3           | 6
  wide          | 4           | 6              | 12          | 15
}

pub fn Grade.terms(self) -> Terms {
  Terms { low: @low, target: @target, high: @high, limit: @limit }
}

pub const enrolled_with = 5

pub data Proposal {
  who: Who,
  id: Id,
  purchase: Amount,
  collection: Amount,
  change: Amount,
  // Dispatch picks these from the route as it was `steps_ago`. One past its last stop is its end.
  at: (Position, Position)?,
  steps_ago: Delay = 0,
}

pub data Event { who: Who, kind: EntryKind, id: Id, amount: Amount }

// Corrects an event, which has the amount that dispatch says is on record.
pub data Amendment { event: Event, right: Amount }

pub data Request { who: Who, id: Id, amount: Payout, way: Way }

// Reverses what was repaid from cash for an order.
pub data ReversalRequest { who: Who, id: Id, order: Id, amount: Payout }

pub type Step =
  | offer(Proposal)
  | report(Event)
  | correct(Amendment)
  // A generated amendment seldom names an event that happened, so this picks one, from the latest.
  | correct_recent(Position, Amount)
  // Names the amount on record, if it's given no other, and then the right one.
  | correct_opening(Who, Amount?, Amount)
  | take_back_report(Who, EntryKind, Id)
  // Corrects one of the latest events to zero, and then takes it back.
  | undo_recent(Position)
  | cancel(Id)
  | withdraw(Who, Id)
  | set_terms(Who, Grade)
  | set_shift(Who, Bool)
  | repay(Request)
  | reverse_repayment(ReversalRequest)
  // Reverses one of the latest pesos that were repaid, however that was done.
  | reverse_recent(Position, Id)
  | settle(Who, Id)
  | restart
