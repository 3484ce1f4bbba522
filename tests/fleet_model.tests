// Compares the steward with a plain model, which keeps lists of what happened and adds them up
// afresh for each question.

import /steward { Candidate, Report, Steward }
import /src/ledger { EntryKind }
import /src/orders { Placement }
import /src/samples { order }
import /src/terms { Terms }

// There are few ids and amounts, so that steps often meet each other and the bounds.
type Who = ana | beto
type Id = a | b | c | d
type Amount = Int where 0 <= it <= 6
type Position = Int where 0 <= it <= 4

data Proposal {
  who: Who,
  id: Id,
  purchase: Amount,
  collection: Amount,
  change: Amount,
  at: (Position, Position)?,
}

data Event { who: Who, kind: EntryKind, id: Id, amount: Amount }

type Step = offer(Proposal) | report(Event) | cancel(Id) | withdraw(Who, Id) | restart

data Visit { who: Who, kind: EntryKind, id: Id, gain: Int, change: Int }

const opening_cash = 5
const limit = 10

type Model {
  events: List<Event> = [],
  visits: List<Visit> = [],
  given: List<(Who, Id)> = [],
  canceled: List<Id> = [],
}

fn Model.cash(self, who: Who) -> Int {
  theirs = @events.filter(event => event.who == who)
  taken_in = theirs.filter(event => event.kind is :handover | :change).sum(event => event.amount)
  paid_out = theirs.filter(event => event.kind is :pickup | :deposit).sum(event => event.amount)
  opening_cash + taken_in - paid_out
}

fn Model.route(self, who: Who) -> List<Visit> { @visits.filter(visit => visit.who == who) }

fn Model.has_seen(self, who: Who, kind: EntryKind, id: Id) -> Bool {
  @events.any(event => (event.who, event.kind, event.id) == (who, kind, id))
}

fn Model.offer(edit self, proposal: Proposal) -> Text {
  Proposal { who, id, purchase, collection, change, at } = proposal
  if @canceled.has(id) { return "canceled" }
  if @given.has((who, id)) { return "already_theirs" }
  if @given.any(given => given.1 == id) { return "taken" }

  current = @route(who)
  (first, second) = if at is some(chosen) {
    (Int(chosen.0), Int(chosen.1))
  } else {
    (current.size, current.size)
  }

  if first > second or second > current.size { return "bad_placement" }

  var route = List<Visit>()
  for i in 0..=current.size {
    if i == first {
      route.push(Visit { who, kind: :pickup, id, gain: -purchase, change: 0 })
    }

    if i == second {
      route.push(Visit { who, kind: :handover, id, gain: collection, change })
    }

    if i < current.size { route.push(current[i]) }
  }

  route.retain(visit => not @has_seen(who, visit.kind, visit.id))
  var cash = @cash(who)
  for visit in route {
    if visit.change > 0 and cash < visit.change { return "unsafe" }
    cash += visit.gain
    if cash < 0 or cash > limit { return "unsafe" }
  }

  @visits = @visits.filter(visit => visit.who != who) + route
  @given.push((who, id))
  "approved"
}

fn Model.report(edit self, event: Event) -> Text {
  is_notice = event.kind is :deposit | :change
  if @events.has(event) { return "repeated" }
  if @events.any(
    seen => (seen.kind, seen.id) == (event.kind, event.id) and (is_notice or seen.who == event.who)
  ) {
    return "conflict"
  }

  @events.push(event)
  planned = @visits.size
  @visits.retain(visit => (visit.who, visit.kind, visit.id) != (event.who, event.kind, event.id))
  if is_notice or @visits.size < planned { "counted" } else { "unplanned" }
}

fn Model.cancel(edit self, id: Id) {
  @canceled.push(id)
  @visits.retain(visit => visit.id != id)
}

fn Model.withdraw(edit self, who: Who, id: Id) -> Text {
  if not @given.has((who, id)) { return "not_theirs" }
  if @has_seen(who, :pickup, id) or @has_seen(who, :handover, id) { return "already_started" }
  @given.retain(given => given.1 != id)
  @visits.retain(visit => visit.id != id)
  "withdrawn"
}

fn Model.debts(self, who: Who) -> List<(Text, Int)> {
  @events
    .filter(event => event.who == who and event.kind is :pickup and event.amount > 0)
    .filter(event => @canceled.has(event.id))
    .map(event => ("{event.id}", Int(event.amount)))
}

fn offer(edit real: Steward, proposal: Proposal) -> Text {
  offered = order(proposal.id.name, proposal.purchase, proposal.collection, proposal.change)
  placement = proposal.at.map(at => Placement { pickup_before: at.0, handover_before: at.1 })
  candidate = Candidate { courier: proposal.who.name, placement }
  ranked = real.rank(offered, [candidate]) catch problem { return problem.name }
  verdict = real.offer(offered, candidate) catch problem { return problem.name }
  expect ranked.is_empty() == (verdict is not :approved)
  if verdict is :unsafe(_) { "unsafe" } else { "{verdict}" }
}

fn report(edit real: Steward, event: Event) -> Text {
  Event { who, kind, id, amount } = event
  receipt = real.report(Report {
    kind,
    courier: who.name,
    reference: id.name,
    amount,
  }) catch problem {
    return problem.name
  }

  receipt.name
}

fn withdraw(edit real: Steward, who: Who, id: Id) -> Text {
  real.withdraw(who.name, id.name) catch problem { return problem.name }
  "withdrawn"
}

test "the steward agrees with a plain model" (steps: List<Step>) {
  var real = Steward.new(), model = Model {}
  for who in Who.all {
    real.enroll(who.name, Terms { low: 2, target: 5, high: 8, limit }, opening_cash)
  }

  for step in steps {
    match step {
      :offer(proposal) => expect offer(edit real, proposal) == model.offer(proposal)
      :report(event) => expect report(edit real, event) == model.report(event)
      :withdraw(who, id) => expect withdraw(edit real, who, id) == model.withdraw(who, id)
      :restart => real = Steward.load(real.save())
      :cancel(id) => {
        real.cancel(id.name)
        model.cancel(id)
      }
    }

    for who in Who.all {
      standing = real.standing(who.name)
      expect standing.cash == model.cash(who)
      expect standing.stops.map(stop => "{stop.kind} {stop.order} {stop.receives - stop.pays}")
        == model.route(who).map(visit => "{visit.kind} {visit.id} {visit.gain}")
      expect real.debts(who.name).map(debt => (debt.order, Int(debt.amount))) == model.debts(who)
    }
  }
}
