// A plain model of the steward, which keeps lists of what happened and adds them up afresh for each
// question. It uses a few of the library's types, but it must never call the library's code, or one
// slip would be in both.

import /src/ledger { EntryKind, Statement, Way }
import ./steps {
  Amendment, Amount, Event, Grade, Id, Proposal, Request, ReversalRequest, Who, enrolled_with,
}

pub data Visit { who: Who, kind: EntryKind, id: Id, gain: Int, change: Int }

// One peso that was repaid, and the order that it went to. It's worth -1 if it was reversed.
pub data Coin { who: Who, order: Id, way: Way, worth: Int = 1 }

fn worth(coins: [Coin], way: Way) -> Int {
  coins.filter(coin => coin.way == way).sum(coin => coin.worth)
}

// What a correction added to an event that was on a statement already.
pub data Difference { who: Who, kind: EntryKind, amount: Int }

// A statement, and how many events and coins there had been when it was made.
pub data Closing { who: Who, statement: Statement, events: Size, coins: Size }

pub data Model {
  events: List<Event> = [],
  visits: List<Visit> = [],
  // The visits that were left before each step.
  history: List<List<Visit>> = [],
  given: List<(Who, Id)> = [],
  canceled: List<Id> = [],
  grades: List<(Who, Grade)> = [],
  openings: List<(Who, Amount)> = [],
  off_shift: List<Who> = [],
  requests: List<Request> = [],
  reversals: List<ReversalRequest> = [],
  coins: List<Coin> = [],
  closings: List<Closing> = [],
  // Those that are waiting for their courier's next statement.
  differences: List<Difference> = [],
}

// ---- Couriers ----

pub fn Model.grade(self, who: Who) -> Grade {
  if @grades.last_where(set => set.0 == who) is some(set) { set.1 } else { :usual }
}

pub fn Model.set_terms(edit self, who: Who, grade: Grade) { @grades.push((who, grade)) }

pub fn Model.set_shift(edit self, who: Who, is_on_shift: Bool) {
  @off_shift.retain(other => other != who)
  if not is_on_shift { @off_shift.push(who) }
}

pub fn Model.opening(self, who: Who) -> Amount {
  if @openings.last_where(set => set.0 == who) is some(set) { set.1 } else { enrolled_with }
}

pub fn Model.cash(self, who: Who) -> Int {
  theirs = @events.filter(event => event.who == who)
  taken_in = theirs.filter(event => event.kind is :handover | :change).sum(event => event.amount)
  paid_out = theirs.filter(event => event.kind is :pickup | :deposit).sum(event => event.amount)
  kept = worth(@coins.filter(coin => coin.who == who), :from_cash)
  @opening(who) + taken_in - paid_out - kept
}

// ---- Orders and routes ----

pub fn Model.route(self, who: Who) -> List<Visit> { @visits.filter(visit => visit.who == who) }

// Keeps the routes as they are before a step, for a later proposal to be placed by.
pub fn Model.remember_routes(edit self) { @history.push(@visits) }

// The route that dispatch read before it made a proposal.
pub fn Model.route_read_for(self, proposal: Proposal) -> List<Visit> {
  visits = @history[max(0, @history.size - 1 - proposal.steps_ago)]
  visits.filter(visit => visit.who == proposal.who)
}

// The visits that dispatch means the pickup and the handover to go just before.
fn Model.meant_by(self, proposal: Proposal) -> (Visit?, Visit?) {
  (first, second) = proposal.at else return (none, none)
  route = @route_read_for(proposal)
  (route.get(first), route.get(second))
}

fn is_same_stop(one: Visit?, other: Visit?) -> Bool {
  (one?.kind, one?.id) == (other?.kind, other?.id)
}

pub fn Model.can_make(self, who: Who, route: [Visit]) -> Bool {
  var cash = @cash(who)
  for visit in route {
    if visit.change > 0 and cash < visit.change { return false }
    cash += visit.gain
    if cash < 0 or cash > @grade(who).limit { return false }
  }

  true
}

pub fn Model.final_cash(self, who: Who) -> Int { @cash(who) + @route(who).sum(visit => visit.gain) }

pub fn Model.offer(edit self, proposal: Proposal) -> Text {
  Proposal { who, id, purchase, collection, change, .. } = proposal
  if @canceled.has(id) { return "canceled" }
  if @given.has((who, id)) { return "already_theirs" }
  if @given.any(given => given.1 == id) { return "taken" }
  if @off_shift.has(who) { return "off_shift" }

  current = @route(who)
  (after_pickup, after_handover) = @meant_by(proposal)
  var route = List<Visit>(), added = List<EntryKind>()
  for i in 0..=current.size {
    if is_same_stop(current.get(i), after_pickup) {
      route.push(Visit { who, kind: :pickup, id, gain: -purchase, change: 0 })
      added.push(:pickup)
    }

    if is_same_stop(current.get(i), after_handover) {
      route.push(Visit { who, kind: :handover, id, gain: collection, change })
      added.push(:handover)
    }

    if i < current.size { route.push(current[i]) }
  }

  if added.size < 2 { return "route_changed" }
  if added[0] is :handover { return "bad_placement" }

  route.retain(visit => not @has_seen(who, visit.kind, visit.id))
  if not @can_make(who, route) { return "unsafe" }

  @visits = @visits.filter(visit => visit.who != who) + route
  @given.push((who, id))
  "approved"
}

// Those who would be approved, with the best first.
pub fn Model.rank(self, proposal: Proposal) -> List<Who> {
  var able = List<Who>()
  for who in Who.all {
    var trial = copy self
    if trial.offer(Proposal { ..proposal, who, at: none }) == "approved" { able.push(who) }
  }

  [first, second] = able[..] else return able
  lead = (@final_cash(second) - @grade(second).target) - (@final_cash(first) - @grade(first).target)
  is_second_better = (proposal.purchase > proposal.collection and lead > 0)
    or (proposal.purchase < proposal.collection and lead < 0)
  if is_second_better { [second, first] } else { [first, second] }
}

pub fn Model.cancel(edit self, id: Id) {
  @canceled.push(id)
  @visits.retain(visit => visit.id != id)
}

pub fn Model.withdraw(edit self, who: Who, id: Id) -> Text {
  if not @given.has((who, id)) { return "not_theirs" }
  if @has_seen(who, :pickup, id) or @has_seen(who, :handover, id) { return "already_started" }
  @given.retain(given => given.1 != id)
  @visits.retain(visit => visit.id != id)
  "withdrawn"
}

// ---- Advice ----

// What a courier whose stops are safe should collect after the last. A deposit is negative.
pub fn Model.last_errand(self, who: Who) -> Int {
  final = @final_cash(who)
  grade = @grade(who)
  if not @off_shift.has(who) {
    return if grade.low <= final <= grade.high { 0 } else { grade.target - final }
  }

  if final < 0 { return -final }
  held_back = min(final, min(@owed(who), grade.limit))
  held_back - final
}

// ---- Reports, corrections and taking back ----

fn Model.has_seen(self, who: Who, kind: EntryKind, id: Id) -> Bool {
  @events.any(event => (event.who, event.kind, event.id) == (who, kind, id))
}

pub fn Model.report(edit self, event: Event) -> Text {
  is_notice = event.kind is :deposit | :change
  if @events.has(event) { return "repeated" }
  if @events.any(
    seen => (seen.kind, seen.id) == (event.kind, event.id) and (is_notice or seen.who == event.who)
  ) {
    return "conflict"
  }

  @events.push(event)
  planned = @visits.size
  @visits.retain(visit => (visit.who, visit.kind, visit.id) != (event.who, event.kind, event.id))
  if is_notice or @visits.size < planned { "counted" } else { "unplanned" }
}

pub fn Model.correct(edit self, amendment: Amendment) -> Text {
  Event { who, kind, id, .. } = amendment.event
  right = amendment.right
  if not @has_seen(who, kind, id) { return "no_such_report" }
  if @events.has(Event { who, kind, id, amount: right }) { return "repeated" }
  at = @events.find(amendment.event) else return "conflict"
  if kind is :pickup and @repaid(who, id) > right { return "already_repaid" }

  @events[at].amount = right
  if @closings.any(closing => closing.who == who and at < closing.events) {
    @differences.push(Difference { who, kind, amount: right - amendment.event.amount })
  }

  "counted"
}

pub fn Model.correct_opening(edit self, who: Who, recorded: Amount, right: Amount) -> Text {
  if @opening(who) == right { return "repeated" }
  if @opening(who) != recorded { return "conflict" }
  if @statements(who).size > 0 { return "already_settled" }
  @openings.push((who, right))
  "counted"
}

pub fn Model.take_back_report(edit self, who: Who, kind: EntryKind, id: Id) -> Text {
  if not @has_seen(who, kind, id) { return "no_such_report" }
  at = @events.find(Event { who, kind, id, amount: 0 }) else return "not_zero"

  var after = copy self
  _ = after.events.remove(at)
  for edit closing in after.closings {
    if at < closing.events { closing.events -= 1 }
  }

  is_withdrawn = kind is :pickup | :handover and @given.has((who, id)) and not @canceled.has(id)
  if is_withdrawn {
    after.given.retain(given => given.1 != id)
    after.visits.retain(visit => visit.id != id)
    if Who.all.any(anyone => after.debts(anyone) != @debts(anyone)) { return "would_lose_debt" }
  }

  self = after
  if is_withdrawn { "withdrawn" } else { "taken_back" }
}

// ---- Debts and repayments ----

fn Model.is_started_by_another(self, who: Who, id: Id) -> Bool {
  @events.any(
    event => event.kind is :pickup | :handover
      and event.id == id
      and event.who != who
      and @given.has((event.who, id))
  )
}

pub fn Model.debts(self, who: Who) -> List<(Id, Int, Int)> {
  @events
    .filter(event => event.who == who and event.kind is :pickup and event.amount > 0)
    .filter(event => @canceled.has(event.id) or @is_started_by_another(who, event.id))
    .map(event => (event.id, Int(event.amount), @repaid(who, event.id)))
}

fn Model.repaid(self, who: Who, id: Id) -> Int {
  @coins.filter(coin => coin.who == who and coin.order == id).sum(coin => coin.worth)
}

fn Model.owed(self, who: Who) -> Int { @debts(who).sum(((_, amount, repaid)) => amount - repaid) }

// Repays one peso of the first debt that has any left.
fn Model.repay_one(edit self, who: Who, way: Way) {
  debt = @debts(who).first_where(((_, amount, repaid)) => repaid < amount) else panic("it's owed")
  @coins.push(Coin { who, order: debt.0, way })
}

pub fn Model.repay(edit self, request: Request) -> Text {
  Request { who, id, amount, way } = request
  if @requests.has(request) { return "repeated" }
  if @requests.any(seen => seen.id == id) { return "conflict" }
  if amount > @owed(who) { return "more_than_owed" }
  if way is :from_cash {
    var cash = @cash(who) - amount
    if cash < 0 { return "needs_cash" }
    for visit in @route(who) {
      if cash < visit.change or cash + visit.gain < 0 { return "needs_cash" }
      cash += visit.gain
    }
  }

  @requests.push(request)
  for _ in 0..amount { @repay_one(who, way) }
  "counted"
}

pub fn Model.reverse_repayment(edit self, reversal: ReversalRequest) -> Text {
  if @reversals.has(reversal) { return "repeated" }
  if @reversals.any(seen => seen.id == reversal.id) { return "conflict" }
  coins = @coins.filter(coin => coin.who == reversal.who and coin.order == reversal.order)
  if reversal.amount > worth(coins, :from_cash) { return "more_than_repaid" }

  @reversals.push(reversal)
  for _ in 0..reversal.amount {
    @coins.push(Coin { who: reversal.who, order: reversal.order, way: :from_cash, worth: -1 })
  }

  "counted"
}

// ---- Settling ----

pub fn Model.statements(self, who: Who) -> List<Statement> {
  @closings.filter(closing => closing.who == who).map(closing => closing.statement)
}

pub fn Model.settle(edit self, who: Who, name: Id) -> Text {
  for made in @statements(who) {
    if made.name == name.name { return "repeated {made}" }
  }

  if not @off_shift.has(who) { return "on_shift" }
  if @route(who).size > 0 { return "stops_left" }
  while @cash(who) > 0 and @owed(who) > 0 { @repay_one(who, :from_cash) }

  previous = @closings.last_where(closing => closing.who == who)
  events = @events[(previous?.events else 0)..].filter(event => event.who == who)
  coins = @coins[(previous?.coins else 0)..].filter(coin => coin.who == who)
  differences = @differences.filter(difference => difference.who == who)
  statement = Statement {
    name: name.name,
    opening_cash: previous?.statement.closing_cash else @opening(who),
    handovers: total(events, differences, :handover),
    change: total(events, differences, :change),
    pickups: total(events, differences, :pickup),
    deposits: total(events, differences, :deposit),
    repaid_from_cash: worth(coins, :from_cash),
    transfers: worth(coins, :by_transfer),
    closing_cash: @cash(who),
    still_owed: @owed(who),
  }

  @closings.push(Closing { who, statement, events: @events.size, coins: @coins.size })
  @differences.retain(difference => difference.who != who)
  "made {statement}"
}

fn total(events: [Event], differences: [Difference], kind: EntryKind) -> Int {
  events.filter(event => event.kind == kind).sum(event => event.amount)
    + differences.filter(difference => difference.kind == kind).sum(difference => difference.amount)
}
