import /src/errands { Errand }
import /src/samples { bank, block, handover_of, order, pickup_of }

test "when a draining purchase is canceled, the courier is sent to deposit instead" {
  var steward = fleet(180)
  steward.set_cash_points([bank(1)])
  expect steward.offer(order("a", purchase: 150), ana) == :approved
  expect steward.offer(order("b", collection: 100), ana) == :approved
  expect steward.advise("ana", block(0)) == :carry_on

  steward.cancel("a")
  expect steward.advise("ana", block(0)) == :go(Errand {
    kind: :deposit,
    amount: 180,
    point: bank(1),
    before_stop: 0,
    next_stop: pickup_of("b"),
    is_urgent: true,
  })

  expect steward.offer(order("c"), ana) is :unsafe(_)

  _ = steward.report(event("ana", :deposit, "n", 180))
  expect steward.advise("ana", block(1)) == :carry_on
}

test "a courier with too much for a purchase that's larger than their limit is sent to deposit" {
  var steward = fleet(190)
  steward.set_cash_points([bank(1)])
  expect steward.offer(order("a", purchase: 110), ana) == :approved
  steward.set_terms("ana", Terms { low: 10, target: 20, high: 50, limit: 60 })
  expect steward.advise("ana", block(0)) == :go(Errand {
    kind: :deposit,
    amount: 60,
    point: bank(1),
    before_stop: 0,
    next_stop: pickup_of("a"),
    is_urgent: true,
  })

  _ = steward.report(event("ana", :deposit, "n", 60))
  expect steward.advise("ana", block(1)) == :carry_on
}

test "a cash point that has closed isn't used" {
  var steward = fleet(180)
  steward.set_cash_points([bank(1)])
  steward.set_cash_points([])
  expect steward.advise("ana", block(0)) == :no_cash_point(:deposit)
  expect steward.advise("carla", block(0)) fails :unknown_courier
}

test "off shift, a courier holds back what they're owed, up to their limit, and deposits the rest" {
  expect going_home(0, 0).ana_advice() == "carry on"
  expect going_home(1, 0).ana_advice() == "can wait: deposit 1 at bank 1, position 0"
  expect going_home(each(0, 1, 30), 30).ana_advice() == "carry on"
  expect going_home(31, 30).ana_advice() == "can wait: deposit 1 at bank 1, position 0"
  expect going_home(200, 300).ana_advice() == "carry on"
  expect going_home(201, 300).ana_advice() == "urgent: deposit 1 at bank 1, position 0"
}

test "off shift, a courier who is below zero collects just enough to reach it" {
  var steward = going_home(-7, 30)
  expect steward.ana_advice() == "urgent: collect_change 7 at kiosk 1, position 0"
  steward.set_cash_points([bank(1)])
  expect steward.advise("ana", block(0)) == :no_cash_point(:collect_change)
}

test "off shift, what has been repaid is no longer held back" {
  var steward = going_home(30, 30)
  expect steward.repay("r", to_ana(10, :by_transfer)) == :counted
  expect steward.ana_advice() == "can wait: deposit 10 at bank 1, position 0"
}

test "off shift, advice goes by the end of the route, and is as on shift while a stop is unsafe" {
  var steward = going_home(10, 30)
  steward.set_shift("ana", true)
  expect steward.offer(order("a", collection: 60), ana) == :approved
  steward.set_shift("ana", false)
  _ = steward.report(event("ana", :deposit, "n", 15))
  expect steward.ana_advice() == "urgent: collect_change 5 at kiosk 1, position 0"
  _ = steward.report(event("ana", :pickup, "a", 0))
  expect steward.ana_advice() == "can wait: deposit 25 at bank 1, position 1"

  steward.set_terms("ana", Terms { low: 0, target: 70, high: 70, limit: 80 })
  _ = steward.report(event("ana", :change, "n", 30))
  expect steward.ana_advice() == "urgent: deposit 15 at bank 1, position 0"
}

// ---- The owner's worked cases ----

test "an errand names the stop that it comes before" {
  var steward = ana_has_a()
  expect steward.report(event("ana", :pickup, "a", 0)) == :counted
  expect steward.advise("ana", block(0)) == :go(Errand {
    kind: :deposit,
    amount: 130_000,
    point: shop,
    before_stop: 1,
    next_stop: none,
    is_urgent: false,
  })

  steward.set_terms("ana", Terms { ..owners_terms, limit: 160_000 })
  expect steward.advise("ana", block(0)) == :go(Errand {
    kind: :deposit,
    amount: 100_000,
    point: shop,
    before_stop: 0,
    next_stop: handover_of("a"),
    is_urgent: true,
  })
}

test "a courier with no stops is sent urgently if they're over the limit or below zero" {
  var steward = owners_fleet()
  steward.enroll("far over", owners_terms, 900_000)
  steward.enroll("just over", owners_terms, 200_001)
  steward.enroll("full", owners_terms, 200_000)
  steward.enroll("short", owners_terms, 10_000)
  expect steward.report(event("short", :deposit, "n", 15_000)) == :counted

  expect steward.advise("far over", block(0)) == :go(errand_now(:deposit, 850_000, true))
  expect steward.advise("just over", block(0)) == :go(errand_now(:deposit, 150_001, true))
  expect steward.advise("full", block(0)) == :go(errand_now(:deposit, 150_000, false))
  expect steward.advise("short", block(0)) == :go(errand_now(:collect_change, 55_000, true))
}
