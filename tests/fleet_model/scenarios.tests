// Compares the library with the model over generated steps, from several starting points.

import ./compare { compare }
import ./steps { Event, Id, Proposal, Request, Step, Who }

test "the steward agrees with a plain model" (steps: List<Step>) { compare(steps) }

// Generated steps soon cancel every order, so this tries each step on routes that are still full.
test "the steward agrees with the model when its routes are busy" (steps: List<Step>) {
  start: List<Step> = [
    :offer(Proposal { who: :ana, id: :a, purchase: 3, collection: 4, change: 1, at: none }),
    :offer(Proposal { who: :ana, id: :b, purchase: 1, collection: 2, change: 0, at: (1, 2) }),
    :offer(Proposal { who: :beto, id: :c, purchase: 0, collection: 5, change: 2, at: none }),
  ]

  compare(start + steps)
}

// Generated steps seldom pile up debts. Here Ana has two, an earlier purchase that may yet become
// one, and a stop that needs change. Beto has one debt and no stops, and is off shift.
test "the steward agrees with the model when its couriers are owed" (steps: List<Step>) {
  start: List<Step> = [
    :report(Event { who: :ana, kind: :change, id: :a, amount: 6 }),
    :offer(Proposal { who: :ana, id: :a, purchase: 1, collection: 3, change: 2, at: none }),
    :report(Event { who: :ana, kind: :pickup, id: :a, amount: 1 }),
    :report(Event { who: :ana, kind: :pickup, id: :c, amount: 2 }),
    :report(Event { who: :ana, kind: :pickup, id: :b, amount: 3 }),
    :report(Event { who: :beto, kind: :pickup, id: :b, amount: 3 }),
    :cancel(:b),
    :cancel(:c),
    :set_shift(:beto, false),
  ]

  compare(start + steps)
}

test "the steward agrees with the model over several days" (days: [List<Step>; 3]) {
  var steps = List<Step>()
  for at, day in days {
    steps += day
    for who in Who.all {
      steps.extend([:set_shift(who, false), :settle(who, Id.all[at]), :set_shift(who, true)])
    }
  }

  compare(steps)
}

// Ana has one report of each kind on a statement, with her debt partly repaid, and one on none yet.
test "the steward agrees with the model when settled reports are corrected" (steps: List<Step>) {
  start: List<Step> = [
    :report(Event { who: :ana, kind: :handover, id: :b, amount: 2 }),
    :report(Event { who: :ana, kind: :change, id: :a, amount: 1 }),
    :report(Event { who: :ana, kind: :deposit, id: :a, amount: 1 }),
    :report(Event { who: :ana, kind: :pickup, id: :a, amount: 4 }),
    :cancel(:a),
    :set_shift(:ana, false),
    :settle(:ana, :a),
    :report(Event { who: :ana, kind: :deposit, id: :b, amount: 2 }),
  ]

  end: List<Step> = [:set_shift(:ana, false), :settle(:ana, :d)]
  compare(start + steps + end)
}

// Generated steps seldom start an order that's given out. Here Ana has started two, and Beto is
// owed for one of them, between two other debts.
test "the steward agrees with the model when started orders are undone" (steps: List<Step>) {
  start: List<Step> = [
    :offer(Proposal { who: :ana, id: :a, purchase: 1, collection: 2, change: 0, at: none }),
    :offer(Proposal { who: :ana, id: :b, purchase: 2, collection: 3, change: 0, at: none }),
    :cancel(:c),
    :cancel(:d),
    :report(Event { who: :beto, kind: :pickup, id: :c, amount: 1 }),
    :report(Event { who: :beto, kind: :pickup, id: :a, amount: 1 }),
    :report(Event { who: :beto, kind: :pickup, id: :d, amount: 1 }),
    :report(Event { who: :ana, kind: :pickup, id: :a, amount: 1 }),
    :report(Event { who: :ana, kind: :handover, id: :b, amount: 3 }),
  ]

  compare(start + steps)
}

// Ana has been repaid one debt by settling, and another in both ways.
test "the steward agrees with the model when repayments are reversed" (steps: List<Step>) {
  start: List<Step> = [
    :report(Event { who: :ana, kind: :change, id: :a, amount: 6 }),
    :report(Event { who: :ana, kind: :pickup, id: :a, amount: 4 }),
    :report(Event { who: :ana, kind: :pickup, id: :b, amount: 1 }),
    :cancel(:a),
    :cancel(:b),
    :repay(Request { who: :ana, id: :a, amount: 1, way: :by_transfer }),
    :repay(Request { who: :ana, id: :b, amount: 2, way: :from_cash }),
    :set_shift(:ana, false),
    :settle(:ana, :a),
  ]

  end: List<Step> = [:set_shift(:ana, false), :settle(:ana, :d)]
  compare(start + steps + end)
}
