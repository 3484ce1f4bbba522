// Calls the real library for each kind of step, and gives its answer in the model's words.

import /steward { Candidate, Correction, Repayment, Report, Reversal, Steward }
import /src/ledger { EntryKind }
import /src/orders { Placement }
import /src/route { StopId }
import /src/samples { key, order }
import ./model { Visit }
import ./steps { Amendment, Amount, Event, Id, Proposal, Request, ReversalRequest, Who }

fn stop_id(visit: Visit) -> StopId {
  StopId { order: visit.id.name, kind: if visit.kind is :pickup { :pickup } else { :handover } }
}

pub fn offer(edit real: Steward, proposal: Proposal, route_read: [Visit]) -> Text {
  offered = order(proposal.id.name, proposal.purchase, proposal.collection, proposal.change)
  placement = proposal.at.map(at => Placement {
    pickup_before: route_read.get(at.0).map(stop_id),
    handover_before: route_read.get(at.1).map(stop_id),
  })

  candidate = Candidate { courier: proposal.who.name, placement }
  ranked = real.rank(offered, [candidate]) catch problem { return problem.name }
  verdict = real.offer(offered, candidate) catch problem { return problem.name }
  expect ranked.is_empty() == (verdict is not :approved)
  if verdict is :unsafe(_) { "unsafe" } else { "{verdict}" }
}

pub fn rank(real: Steward, proposal: Proposal) -> List<Who> {
  offered = order(proposal.id.name, proposal.purchase, proposal.collection, proposal.change)
  real.rank(offered, Who.all.map(who => Candidate { courier: who.name })).map(at => Who.all[at])
}

pub fn report(edit real: Steward, event: Event) -> Text {
  Event { who, kind, id, amount } = event
  receipt = real.report(Report {
    kind,
    courier: who.name,
    reference: id.name,
    amount,
  }) catch problem {
    return problem.name
  }

  receipt.name
}

pub fn correct(edit real: Steward, amendment: Amendment) -> Text {
  Event { who, kind, id, amount } = amendment.event
  correction = Correction {
    kind,
    courier: who.name,
    reference: id.name,
    recorded: amount,
    right: amendment.right,
  }

  receipt = real.correct(correction) catch problem { return problem.name }
  receipt.name
}

pub fn correct_opening(edit real: Steward, who: Who, recorded: Amount, right: Amount) -> Text {
  receipt = real.correct_opening_cash(who.name, recorded, right) catch problem {
    return problem.name
  }

  receipt.name
}

pub fn take_back_report(edit real: Steward, who: Who, kind: EntryKind, id: Id) -> Text {
  is_withdrawn = real.take_back_report(who.name, key(kind, id.name)) catch problem {
    return problem.name
  }

  if is_withdrawn { "withdrawn" } else { "taken_back" }
}

pub fn withdraw(edit real: Steward, who: Who, id: Id) -> Text {
  real.withdraw(who.name, id.name) catch problem { return problem.name }
  "withdrawn"
}

pub fn repay(edit real: Steward, request: Request) -> Text {
  repayment = Repayment { courier: request.who.name, amount: request.amount, way: request.way }
  receipt = real.repay(request.id.name, repayment) catch problem { return problem.name }
  receipt.name
}

pub fn reverse_repayment(edit real: Steward, request: ReversalRequest) -> Text {
  reversal = Reversal {
    courier: request.who.name,
    order: request.order.name,
    amount: request.amount,
  }

  receipt = real.reverse_repayment(request.id.name, reversal) catch problem { return problem.name }
  receipt.name
}

pub fn settle(edit real: Steward, who: Who, name: Id) -> Text {
  settlement = real.settle(who.name, name.name) catch problem { return problem.name }
  match settlement {
    :made(statement) => "made {statement}"
    :repeated(statement) => "repeated {statement}"
  }
}
