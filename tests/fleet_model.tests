// Compares the steward with a plain model, which keeps lists of what happened and adds them up
// afresh for each question.

import /steward { Candidate, Correction, Repayment, Report, Reversal, Steward }
import /src/ledger { EntryKey, EntryKind, Statement, Way }
import /src/money { Pesos }
import /src/orders { Placement }
import /src/route { StopId }
import /src/samples { bank, block, kiosk, order }
import /src/terms { Terms }

// There are few ids and amounts, so that steps often meet each other and the bounds.
type Who = ana | beto
type Id = a | b | c | d
type Amount = Int where 0 <= it <= 6
type Payout = Int where 1 <= it <= 6
type Position = Int where 0 <= it <= 4
type Delay = Int where 0 <= it <= 3

table Grade | low: Amount | target: Amount | high: Pesos | limit: Pesos {
  usual     | 2           | 5              | 8           | 10
  tight     | 0           | 1              | 3           | 6
  wide      | 4           | 6              | 12          | 15
}

fn Grade.terms(self) -> Terms {
  Terms { low: @low, target: @target, high: @high, limit: @limit }
}

data Proposal {
  who: Who,
  id: Id,
  purchase: Amount,
  collection: Amount,
  change: Amount,
  // Dispatch picks these from the route as it was `steps_ago`. One past its last stop is its end.
  at: (Position, Position)?,
  steps_ago: Delay = 0,
}

data Event { who: Who, kind: EntryKind, id: Id, amount: Amount }

// Corrects an event, which has the amount that dispatch says is on record.
data Amendment { event: Event, right: Amount }

data Request { who: Who, id: Id, amount: Payout, way: Way }

// Reverses what was repaid from cash for an order.
data ReversalRequest { who: Who, id: Id, order: Id, amount: Payout }

type Step =
  | offer(Proposal)
  | report(Event)
  | correct(Amendment)
  // A generated amendment seldom names an event that happened, so this picks one, from the latest.
  | correct_recent(Position, Amount)
  // Names the amount on record, if it's given no other, and then the right one.
  | correct_opening(Who, Amount?, Amount)
  | take_back_report(Who, EntryKind, Id)
  // Corrects one of the latest events to zero, and then takes it back.
  | undo_recent(Position)
  | cancel(Id)
  | withdraw(Who, Id)
  | set_terms(Who, Grade)
  | set_shift(Who, Bool)
  | repay(Request)
  | reverse_repayment(ReversalRequest)
  // Reverses one of the latest pesos that were repaid, however that was done.
  | reverse_recent(Position, Id)
  | settle(Who, Id)
  | restart

data Visit { who: Who, kind: EntryKind, id: Id, gain: Int, change: Int }

// One peso that was repaid, and the order that it went to. It's worth -1 if it was reversed.
data Coin { who: Who, order: Id, way: Way, worth: Int = 1 }

fn worth(coins: [Coin], way: Way) -> Int {
  coins.filter(coin => coin.way == way).sum(coin => coin.worth)
}

// What a correction added to an event that was on a statement already.
data Difference { who: Who, kind: EntryKind, amount: Int }

// A statement, and how many events and coins there had been when it was made.
data Closing { who: Who, statement: Statement, events: Size, coins: Size }

const enrolled_with = 5

type Model {
  events: List<Event> = [],
  visits: List<Visit> = [],
  // The visits that were left before each step.
  history: List<List<Visit>> = [],
  given: List<(Who, Id)> = [],
  canceled: List<Id> = [],
  grades: List<(Who, Grade)> = [],
  openings: List<(Who, Amount)> = [],
  off_shift: List<Who> = [],
  requests: List<Request> = [],
  reversals: List<ReversalRequest> = [],
  coins: List<Coin> = [],
  closings: List<Closing> = [],
  // Those that are waiting for their courier's next statement.
  differences: List<Difference> = [],
}

fn Model.grade(self, who: Who) -> Grade {
  if @grades.last_where(set => set.0 == who) is some(set) { set.1 } else { :usual }
}

fn Model.set_terms(edit self, who: Who, grade: Grade) { @grades.push((who, grade)) }

fn Model.set_shift(edit self, who: Who, is_on_shift: Bool) {
  @off_shift.retain(other => other != who)
  if not is_on_shift { @off_shift.push(who) }
}

fn Model.opening(self, who: Who) -> Amount {
  if @openings.last_where(set => set.0 == who) is some(set) { set.1 } else { enrolled_with }
}

fn Model.cash(self, who: Who) -> Int {
  theirs = @events.filter(event => event.who == who)
  taken_in = theirs.filter(event => event.kind is :handover | :change).sum(event => event.amount)
  paid_out = theirs.filter(event => event.kind is :pickup | :deposit).sum(event => event.amount)
  kept = worth(@coins.filter(coin => coin.who == who), :from_cash)
  @opening(who) + taken_in - paid_out - kept
}

fn Model.route(self, who: Who) -> List<Visit> { @visits.filter(visit => visit.who == who) }

// Keeps the routes as they are before a step, for a later proposal to be placed by.
fn Model.remember_routes(edit self) { @history.push(@visits) }

// The route that dispatch read before it made a proposal.
fn Model.route_read_for(self, proposal: Proposal) -> List<Visit> {
  visits = @history[max(0, @history.size - 1 - proposal.steps_ago)]
  visits.filter(visit => visit.who == proposal.who)
}

// The visits that dispatch means the pickup and the handover to go just before.
fn Model.meant_by(self, proposal: Proposal) -> (Visit?, Visit?) {
  (first, second) = proposal.at else return (none, none)
  route = @route_read_for(proposal)
  (route.get(first), route.get(second))
}

fn is_same_stop(one: Visit?, other: Visit?) -> Bool {
  (one?.kind, one?.id) == (other?.kind, other?.id)
}

fn Model.has_seen(self, who: Who, kind: EntryKind, id: Id) -> Bool {
  @events.any(event => (event.who, event.kind, event.id) == (who, kind, id))
}

fn Model.can_make(self, who: Who, route: [Visit]) -> Bool {
  var cash = @cash(who)
  for visit in route {
    if visit.change > 0 and cash < visit.change { return false }
    cash += visit.gain
    if cash < 0 or cash > @grade(who).limit { return false }
  }

  true
}

fn Model.final_cash(self, who: Who) -> Int { @cash(who) + @route(who).sum(visit => visit.gain) }

// What a courier whose stops are safe should collect after the last. A deposit is negative.
fn Model.last_errand(self, who: Who) -> Int {
  final = @final_cash(who)
  grade = @grade(who)
  if not @off_shift.has(who) {
    return if grade.low <= final <= grade.high { 0 } else { grade.target - final }
  }

  if final < 0 { return -final }
  held_back = min(final, min(@owed(who), grade.limit))
  held_back - final
}

// Those who would be approved, with the best first.
fn Model.rank(self, proposal: Proposal) -> List<Who> {
  var able = List<Who>()
  for who in Who.all {
    var trial = copy self
    if trial.offer(Proposal { ..proposal, who, at: none }) == "approved" { able.push(who) }
  }

  [first, second] = able[..] else return able
  lead = (@final_cash(second) - @grade(second).target) - (@final_cash(first) - @grade(first).target)
  is_second_better = (proposal.purchase > proposal.collection and lead > 0)
    or (proposal.purchase < proposal.collection and lead < 0)
  if is_second_better { [second, first] } else { [first, second] }
}

fn Model.offer(edit self, proposal: Proposal) -> Text {
  Proposal { who, id, purchase, collection, change, .. } = proposal
  if @canceled.has(id) { return "canceled" }
  if @given.has((who, id)) { return "already_theirs" }
  if @given.any(given => given.1 == id) { return "taken" }
  if @off_shift.has(who) { return "off_shift" }

  current = @route(who)
  (after_pickup, after_handover) = @meant_by(proposal)
  var route = List<Visit>(), added = List<EntryKind>()
  for i in 0..=current.size {
    if is_same_stop(current.get(i), after_pickup) {
      route.push(Visit { who, kind: :pickup, id, gain: -purchase, change: 0 })
      added.push(:pickup)
    }

    if is_same_stop(current.get(i), after_handover) {
      route.push(Visit { who, kind: :handover, id, gain: collection, change })
      added.push(:handover)
    }

    if i < current.size { route.push(current[i]) }
  }

  if added.size < 2 { return "route_changed" }
  if added[0] is :handover { return "bad_placement" }

  route.retain(visit => not @has_seen(who, visit.kind, visit.id))
  if not @can_make(who, route) { return "unsafe" }

  @visits = @visits.filter(visit => visit.who != who) + route
  @given.push((who, id))
  "approved"
}

fn Model.report(edit self, event: Event) -> Text {
  is_notice = event.kind is :deposit | :change
  if @events.has(event) { return "repeated" }
  if @events.any(
    seen => (seen.kind, seen.id) == (event.kind, event.id) and (is_notice or seen.who == event.who)
  ) {
    return "conflict"
  }

  @events.push(event)
  planned = @visits.size
  @visits.retain(visit => (visit.who, visit.kind, visit.id) != (event.who, event.kind, event.id))
  if is_notice or @visits.size < planned { "counted" } else { "unplanned" }
}

fn Model.correct(edit self, amendment: Amendment) -> Text {
  Event { who, kind, id, .. } = amendment.event
  right = amendment.right
  if not @has_seen(who, kind, id) { return "no_such_report" }
  if @events.has(Event { who, kind, id, amount: right }) { return "repeated" }
  at = @events.find(amendment.event) else return "conflict"
  if kind is :pickup and @repaid(who, id) > right { return "already_repaid" }

  @events[at].amount = right
  if @closings.any(closing => closing.who == who and at < closing.events) {
    @differences.push(Difference { who, kind, amount: right - amendment.event.amount })
  }

  "counted"
}

fn Model.correct_opening(edit self, who: Who, recorded: Amount, right: Amount) -> Text {
  if @opening(who) == right { return "repeated" }
  if @opening(who) != recorded { return "conflict" }
  if @statements(who).size > 0 { return "already_settled" }
  @openings.push((who, right))
  "counted"
}

fn Model.take_back_report(edit self, who: Who, kind: EntryKind, id: Id) -> Text {
  if not @has_seen(who, kind, id) { return "no_such_report" }
  at = @events.find(Event { who, kind, id, amount: 0 }) else return "not_zero"

  var after = copy self
  _ = after.events.remove(at)
  for edit closing in after.closings {
    if at < closing.events { closing.events -= 1 }
  }

  is_withdrawn = kind is :pickup | :handover and @given.has((who, id)) and not @canceled.has(id)
  if is_withdrawn {
    after.given.retain(given => given.1 != id)
    after.visits.retain(visit => visit.id != id)
    if Who.all.any(anyone => after.debts(anyone) != @debts(anyone)) { return "would_lose_debt" }
  }

  self = after
  if is_withdrawn { "withdrawn" } else { "taken_back" }
}

fn Model.cancel(edit self, id: Id) {
  @canceled.push(id)
  @visits.retain(visit => visit.id != id)
}

fn Model.withdraw(edit self, who: Who, id: Id) -> Text {
  if not @given.has((who, id)) { return "not_theirs" }
  if @has_seen(who, :pickup, id) or @has_seen(who, :handover, id) { return "already_started" }
  @given.retain(given => given.1 != id)
  @visits.retain(visit => visit.id != id)
  "withdrawn"
}

fn Model.is_started_by_another(self, who: Who, id: Id) -> Bool {
  @events.any(
    event => event.kind is :pickup | :handover
      and event.id == id
      and event.who != who
      and @given.has((event.who, id))
  )
}

fn Model.debts(self, who: Who) -> List<(Id, Int, Int)> {
  @events
    .filter(event => event.who == who and event.kind is :pickup and event.amount > 0)
    .filter(event => @canceled.has(event.id) or @is_started_by_another(who, event.id))
    .map(event => (event.id, Int(event.amount), @repaid(who, event.id)))
}

fn Model.repaid(self, who: Who, id: Id) -> Int {
  @coins.filter(coin => coin.who == who and coin.order == id).sum(coin => coin.worth)
}

fn Model.owed(self, who: Who) -> Int { @debts(who).sum(((_, amount, repaid)) => amount - repaid) }

// Repays one peso of the first debt that has any left.
fn Model.repay_one(edit self, who: Who, way: Way) {
  debt = @debts(who).first_where(((_, amount, repaid)) => repaid < amount) else panic("it's owed")
  @coins.push(Coin { who, order: debt.0, way })
}

fn Model.repay(edit self, request: Request) -> Text {
  Request { who, id, amount, way } = request
  if @requests.has(request) { return "repeated" }
  if @requests.any(seen => seen.id == id) { return "conflict" }
  if amount > @owed(who) { return "more_than_owed" }
  if way is :from_cash {
    var cash = @cash(who) - amount
    if cash < 0 { return "needs_cash" }
    for visit in @route(who) {
      if cash < visit.change or cash + visit.gain < 0 { return "needs_cash" }
      cash += visit.gain
    }
  }

  @requests.push(request)
  for _ in 0..amount { @repay_one(who, way) }
  "counted"
}

fn Model.reverse_repayment(edit self, reversal: ReversalRequest) -> Text {
  if @reversals.has(reversal) { return "repeated" }
  if @reversals.any(seen => seen.id == reversal.id) { return "conflict" }
  coins = @coins.filter(coin => coin.who == reversal.who and coin.order == reversal.order)
  if reversal.amount > worth(coins, :from_cash) { return "more_than_repaid" }

  @reversals.push(reversal)
  for _ in 0..reversal.amount {
    @coins.push(Coin { who: reversal.who, order: reversal.order, way: :from_cash, worth: -1 })
  }

  "counted"
}

fn Model.statements(self, who: Who) -> List<Statement> {
  @closings.filter(closing => closing.who == who).map(closing => closing.statement)
}

fn Model.settle(edit self, who: Who, name: Id) -> Text {
  for made in @statements(who) {
    if made.name == name.name { return "repeated {made}" }
  }

  if not @off_shift.has(who) { return "on_shift" }
  if @route(who).size > 0 { return "stops_left" }
  while @cash(who) > 0 and @owed(who) > 0 { @repay_one(who, :from_cash) }

  previous = @closings.last_where(closing => closing.who == who)
  events = @events[(previous?.events else 0)..].filter(event => event.who == who)
  coins = @coins[(previous?.coins else 0)..].filter(coin => coin.who == who)
  differences = @differences.filter(difference => difference.who == who)
  statement = Statement {
    name: name.name,
    opening_cash: previous?.statement.closing_cash else @opening(who),
    handovers: total(events, differences, :handover),
    change: total(events, differences, :change),
    pickups: total(events, differences, :pickup),
    deposits: total(events, differences, :deposit),
    repaid_from_cash: worth(coins, :from_cash),
    transfers: worth(coins, :by_transfer),
    closing_cash: @cash(who),
    still_owed: @owed(who),
  }

  @closings.push(Closing { who, statement, events: @events.size, coins: @coins.size })
  @differences.retain(difference => difference.who != who)
  "made {statement}"
}

fn total(events: [Event], differences: [Difference], kind: EntryKind) -> Int {
  events.filter(event => event.kind == kind).sum(event => event.amount)
    + differences.filter(difference => difference.kind == kind).sum(difference => difference.amount)
}

fn Visit.stop_id(self) -> StopId {
  StopId { order: @id.name, kind: if @kind is :pickup { :pickup } else { :handover } }
}

fn offer(edit real: Steward, proposal: Proposal, route_read: [Visit]) -> Text {
  offered = order(proposal.id.name, proposal.purchase, proposal.collection, proposal.change)
  placement = proposal.at.map(at => Placement {
    pickup_before: route_read.get(at.0)?.stop_id(),
    handover_before: route_read.get(at.1)?.stop_id(),
  })

  candidate = Candidate { courier: proposal.who.name, placement }
  ranked = real.rank(offered, [candidate]) catch problem { return problem.name }
  verdict = real.offer(offered, candidate) catch problem { return problem.name }
  expect ranked.is_empty() == (verdict is not :approved)
  if verdict is :unsafe(_) { "unsafe" } else { "{verdict}" }
}

fn rank(real: Steward, proposal: Proposal) -> List<Who> {
  offered = order(proposal.id.name, proposal.purchase, proposal.collection, proposal.change)
  real.rank(offered, Who.all.map(who => Candidate { courier: who.name })).map(at => Who.all[at])
}

fn report(edit real: Steward, event: Event) -> Text {
  Event { who, kind, id, amount } = event
  receipt = real.report(Report {
    kind,
    courier: who.name,
    reference: id.name,
    amount,
  }) catch problem {
    return problem.name
  }

  receipt.name
}

fn correct(edit real: Steward, amendment: Amendment) -> Text {
  Event { who, kind, id, amount } = amendment.event
  correction = Correction {
    kind,
    courier: who.name,
    reference: id.name,
    recorded: amount,
    right: amendment.right,
  }

  receipt = real.correct(correction) catch problem { return problem.name }
  receipt.name
}

fn correct_opening(edit real: Steward, who: Who, recorded: Amount, right: Amount) -> Text {
  receipt = real.correct_opening_cash(who.name, recorded, right) catch problem {
    return problem.name
  }

  receipt.name
}

fn take_back_report(edit real: Steward, who: Who, kind: EntryKind, id: Id) -> Text {
  key = EntryKey { kind, reference: id.name }
  is_withdrawn = real.take_back_report(who.name, key) catch problem { return problem.name }
  if is_withdrawn { "withdrawn" } else { "taken_back" }
}

fn withdraw(edit real: Steward, who: Who, id: Id) -> Text {
  real.withdraw(who.name, id.name) catch problem { return problem.name }
  "withdrawn"
}

fn repay(edit real: Steward, request: Request) -> Text {
  repayment = Repayment { courier: request.who.name, amount: request.amount, way: request.way }
  receipt = real.repay(request.id.name, repayment) catch problem { return problem.name }
  receipt.name
}

fn reverse_repayment(edit real: Steward, request: ReversalRequest) -> Text {
  reversal = Reversal {
    courier: request.who.name,
    order: request.order.name,
    amount: request.amount,
  }

  receipt = real.reverse_repayment(request.id.name, reversal) catch problem { return problem.name }
  receipt.name
}

fn settle(edit real: Steward, who: Who, name: Id) -> Text {
  settlement = real.settle(who.name, name.name) catch problem { return problem.name }
  match settlement {
    :made(statement) => "made {statement}"
    :repeated(statement) => "repeated {statement}"
  }
}

// Takes one step in both, and expects the same answer from each.
fn play(edit real: Steward, edit model: Model, step: Step) {
  match step {
    :offer(proposal) => {
      expect rank(real, proposal) == model.rank(proposal)
      expect offer(edit real, proposal, model.route_read_for(proposal)) == model.offer(proposal)
    }
    :report(event) => expect report(edit real, event) == model.report(event)
    :correct(amendment) => expect correct(edit real, amendment) == model.correct(amendment)
    :correct_recent(back, right) => {
      event = model.events.reversed().get(back) else return
      amendment = Amendment { event, right }
      expect correct(edit real, amendment) == model.correct(amendment)
    }
    :correct_opening(who, named, right) => {
      recorded = named else model.opening(who)
      expect correct_opening(edit real, who, recorded, right)
        == model.correct_opening(who, recorded, right)
    }
    :take_back_report(who, kind, id) => {
      expect take_back_report(edit real, who, kind, id) == model.take_back_report(who, kind, id)
    }
    :undo_recent(back) => {
      event = model.events.reversed().get(back) else return
      Event { who, kind, id, .. } = event
      amendment = Amendment { event, right: 0 }
      expect correct(edit real, amendment) == model.correct(amendment)
      expect take_back_report(edit real, who, kind, id) == model.take_back_report(who, kind, id)
    }
    :withdraw(who, id) => expect withdraw(edit real, who, id) == model.withdraw(who, id)
    :repay(request) => expect repay(edit real, request) == model.repay(request)
    :reverse_repayment(reversal) => {
      expect reverse_repayment(edit real, reversal) == model.reverse_repayment(reversal)
    }
    :reverse_recent(back, id) => {
      coin = model.coins.reversed().get(back) else return
      reversal = ReversalRequest { who: coin.who, id, order: coin.order, amount: 1 }
      expect reverse_repayment(edit real, reversal) == model.reverse_repayment(reversal)
    }
    :settle(who, name) => expect settle(edit real, who, name) == model.settle(who, name)
    :set_terms(who, grade) => {
      real.set_terms(who.name, grade.terms())
      model.set_terms(who, grade)
    }
    :set_shift(who, is_on_shift) => {
      real.set_shift(who.name, is_on_shift)
      model.set_shift(who, is_on_shift)
    }
    :restart => real = Steward.load(real.save())
    :cancel(id) => {
      real.cancel(id.name)
      model.cancel(id)
    }
  }
}

fn check_state(real: Steward, model: Model, who: Who) {
  standing = real.standing(who.name)
  expect standing.cash == model.cash(who)
  expect standing.terms == model.grade(who).terms()
  expect standing.is_on_shift == not model.off_shift.has(who)
  expect real.statements(who.name) == model.statements(who)
  expect standing.stops.map(stop => "{stop.kind} {stop.order} {stop.receives - stop.pays}")
    == model.route(who).map(visit => "{visit.kind} {visit.id} {visit.gain}")
  expect real.debts(who.name).map(debt => "{debt.order} {debt.amount} {debt.repaid}")
    == model.debts(who).map(((id, amount, repaid)) => "{id} {amount} {repaid}")
}

fn check_advice(real: Steward, model: Model, who: Who) {
  advice = real.advise(who.name, block(0))
  if not model.can_make(who, model.route(who)) {
    var on_shift = copy real
    on_shift.set_shift(who.name, true)
    expect advice is not :carry_on and advice == on_shift.advise(who.name, block(0))
  } else if model.last_errand(who) == 0 {
    expect advice is :carry_on
  } else {
    :go(errand) = advice else panic("there's cash to move")
    moved = if errand.kind is :deposit { -errand.amount } else { errand.amount }
    expect moved == model.last_errand(who) and errand.before_stop == model.route(who).size
    expect errand.is_urgent == not 0 <= model.final_cash(who) <= model.grade(who).limit
  }
}

// Plays the steps from a new fleet, and checks all that can be seen of each courier after each one.
fn compare(steps: [Step]) {
  var real = Steward.new(), model = Model {}
  for who in Who.all { real.enroll(who.name, Grade.usual.terms(), enrolled_with) }
  real.set_cash_points([bank(1), kiosk(2)])

  for step in steps {
    model.remember_routes()
    play(edit real, edit model, step)
    for who in Who.all {
      check_state(real, model, who)
      check_advice(real, model, who)
    }
  }
}

test "the steward agrees with a plain model" (steps: List<Step>) { compare(steps) }

// Generated steps soon cancel every order, so this tries each step on routes that are still full.
test "the steward agrees with the model when its routes are busy" (steps: List<Step>) {
  start: List<Step> = [
    :offer(Proposal { who: :ana, id: :a, purchase: 3, collection: 4, change: 1, at: none }),
    :offer(Proposal { who: :ana, id: :b, purchase: 1, collection: 2, change: 0, at: (1, 2) }),
    :offer(Proposal { who: :beto, id: :c, purchase: 0, collection: 5, change: 2, at: none }),
  ]

  compare(start + steps)
}

// Generated steps seldom pile up debts. Here Ana has two, an earlier purchase that may yet become
// one, and a stop that needs change. Beto has one debt and no stops, and is off shift.
test "the steward agrees with the model when its couriers are owed" (steps: List<Step>) {
  start: List<Step> = [
    :report(Event { who: :ana, kind: :change, id: :a, amount: 6 }),
    :offer(Proposal { who: :ana, id: :a, purchase: 1, collection: 3, change: 2, at: none }),
    :report(Event { who: :ana, kind: :pickup, id: :a, amount: 1 }),
    :report(Event { who: :ana, kind: :pickup, id: :c, amount: 2 }),
    :report(Event { who: :ana, kind: :pickup, id: :b, amount: 3 }),
    :report(Event { who: :beto, kind: :pickup, id: :b, amount: 3 }),
    :cancel(:b),
    :cancel(:c),
    :set_shift(:beto, false),
  ]

  compare(start + steps)
}

test "the steward agrees with the model over several days" (days: [List<Step>; 3]) {
  var steps = List<Step>()
  for at, day in days {
    steps += day
    for who in Who.all {
      steps.extend([:set_shift(who, false), :settle(who, Id.all[at]), :set_shift(who, true)])
    }
  }

  compare(steps)
}

// Ana has one report of each kind on a statement, with her debt partly repaid, and one on none yet.
test "the steward agrees with the model when settled reports are corrected" (steps: List<Step>) {
  start: List<Step> = [
    :report(Event { who: :ana, kind: :handover, id: :b, amount: 2 }),
    :report(Event { who: :ana, kind: :change, id: :a, amount: 1 }),
    :report(Event { who: :ana, kind: :deposit, id: :a, amount: 1 }),
    :report(Event { who: :ana, kind: :pickup, id: :a, amount: 4 }),
    :cancel(:a),
    :set_shift(:ana, false),
    :settle(:ana, :a),
    :report(Event { who: :ana, kind: :deposit, id: :b, amount: 2 }),
  ]

  end: List<Step> = [:set_shift(:ana, false), :settle(:ana, :d)]
  compare(start + steps + end)
}

// Generated steps seldom start an order that's given out. Here Ana has started two, and Beto is
// owed for one of them, between two other debts.
test "the steward agrees with the model when started orders are undone" (steps: List<Step>) {
  start: List<Step> = [
    :offer(Proposal { who: :ana, id: :a, purchase: 1, collection: 2, change: 0, at: none }),
    :offer(Proposal { who: :ana, id: :b, purchase: 2, collection: 3, change: 0, at: none }),
    :cancel(:c),
    :cancel(:d),
    :report(Event { who: :beto, kind: :pickup, id: :c, amount: 1 }),
    :report(Event { who: :beto, kind: :pickup, id: :a, amount: 1 }),
    :report(Event { who: :beto, kind: :pickup, id: :d, amount: 1 }),
    :report(Event { who: :ana, kind: :pickup, id: :a, amount: 1 }),
    :report(Event { who: :ana, kind: :handover, id: :b, amount: 3 }),
  ]

  compare(start + steps)
}

// Ana has been repaid one debt by settling, and another in both ways.
test "the steward agrees with the model when repayments are reversed" (steps: List<Step>) {
  start: List<Step> = [
    :report(Event { who: :ana, kind: :change, id: :a, amount: 6 }),
    :report(Event { who: :ana, kind: :pickup, id: :a, amount: 4 }),
    :report(Event { who: :ana, kind: :pickup, id: :b, amount: 1 }),
    :cancel(:a),
    :cancel(:b),
    :repay(Request { who: :ana, id: :a, amount: 1, way: :by_transfer }),
    :repay(Request { who: :ana, id: :b, amount: 2, way: :from_cash }),
    :set_shift(:ana, false),
    :settle(:ana, :a),
  ]

  end: List<Step> = [:set_shift(:ana, false), :settle(:ana, :d)]
  compare(start + steps + end)
}
