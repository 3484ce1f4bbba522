// Takes the same steps in the library and in the model, and expects them to agree.

import /steward { Steward }
import /src/samples { bank, block, kiosk }
import ./library
import ./model { Model }
import ./steps { Amendment, Event, Grade, ReversalRequest, Step, Who, enrolled_with }

// Takes one step in both, and expects the same answer from each.
fn play(edit real: Steward, edit model: Model, step: Step) {
  match step {
    :offer(proposal) => {
      expect library.rank(real, proposal) == model.rank(proposal)
      expect library.offer(edit real, proposal, model.route_read_for(proposal))
        == model.offer(proposal)
    }
    :report(event) => expect library.report(edit real, event) == model.report(event)
    :correct(amendment) => expect library.correct(edit real, amendment) == model.correct(amendment)
    :correct_recent(back, right) => {
      event = model.events.reversed().get(back) else return
      amendment = Amendment { event, right }
      expect library.correct(edit real, amendment) == model.correct(amendment)
    }
    :correct_opening(who, named, right) => {
      recorded = named else model.opening(who)
      expect library.correct_opening(edit real, who, recorded, right)
        == model.correct_opening(who, recorded, right)
    }
    :take_back_report(who, kind, id) => {
      expect library.take_back_report(edit real, who, kind, id)
        == model.take_back_report(who, kind, id)
    }
    :undo_recent(back) => {
      event = model.events.reversed().get(back) else return
      Event { who, kind, id, .. } = event
      amendment = Amendment { event, right: 0 }
      expect library.correct(edit real, amendment) == model.correct(amendment)
      expect library.take_back_report(edit real, who, kind, id)
        == model.take_back_report(who, kind, id)
    }
    :withdraw(who, id) => expect library.withdraw(edit real, who, id) == model.withdraw(who, id)
    :repay(request) => expect library.repay(edit real, request) == model.repay(request)
    :reverse_repayment(reversal) => {
      expect library.reverse_repayment(edit real, reversal) == model.reverse_repayment(reversal)
    }
    :reverse_recent(back, id) => {
      coin = model.coins.reversed().get(back) else return
      reversal = ReversalRequest { who: coin.who, id, order: coin.order, amount: 1 }
      expect library.reverse_repayment(edit real, reversal) == model.reverse_repayment(reversal)
    }
    :settle(who, name) => expect library.settle(edit real, who, name) == model.settle(who, name)
    :set_terms(who, grade) => {
      real.set_terms(who.name, grade.terms())
      model.set_terms(who, grade)
    }
    :set_shift(who, is_on_shift) => {
      real.set_shift(who.name, is_on_shift)
      model.set_shift(who, is_on_shift)
    }
    :restart => real = Steward.load(real.save())
    :cancel(id) => {
      real.cancel(id.name)
      model.cancel(id)
    }
  }
}

fn check_state(real: Steward, model: Model, who: Who) {
  standing = real.standing(who.name)
  expect standing.cash == model.cash(who)
  expect standing.terms == model.grade(who).terms()
  expect standing.is_on_shift == not model.off_shift.has(who)
  expect real.statements(who.name) == model.statements(who)
  expect standing.stops.map(stop => "{stop.kind} {stop.order} {stop.receives - stop.pays}")
    == model.route(who).map(visit => "{visit.kind} {visit.id} {visit.gain}")
  expect real.debts(who.name).map(debt => "{debt.order} {debt.amount} {debt.repaid}")
    == model.debts(who).map(((id, amount, repaid)) => "{id} {amount} {repaid}")
}

fn check_advice(real: Steward, model: Model, who: Who) {
  advice = real.advise(who.name, block(0))
  if not model.can_make(who, model.route(who)) {
    var on_shift = copy real
    on_shift.set_shift(who.name, true)
    expect advice is not :carry_on and advice == on_shift.advise(who.name, block(0))
  } else if model.last_errand(who) == 0 {
    expect advice is :carry_on
  } else {
    :go(errand) = advice else panic("there's cash to move")
    moved = if errand.kind is :deposit { -errand.amount } else { errand.amount }
    expect moved == model.last_errand(who) and errand.before_stop == model.route(who).size
    expect errand.is_urgent == not 0 <= model.final_cash(who) <= model.grade(who).limit
  }
}

// Plays the steps from a new fleet, and checks all that can be seen of each courier after each one.
pub fn compare(steps: [Step]) {
  var real = Steward.new(), model = Model {}
  for who in Who.all { real.enroll(who.name, Grade.usual.terms(), enrolled_with) }
  real.set_cash_points([bank(1), kiosk(2)])

  for step in steps {
    model.remember_routes()
    play(edit real, edit model, step)
    for who in Who.all {
      check_state(real, model, who)
      check_advice(real, model, who)
    }
  }
}
