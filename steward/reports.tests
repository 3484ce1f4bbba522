import /src/errands { Errand }
import /src/samples { block, order, pickup_of }

test "reports move the cash by what was really paid, and finish their stops" {
  var steward = fleet(50)
  expect steward.offer(order("a", purchase: 30, collection: 40), ana) == :approved
  expect steward.report(event("ana", :pickup, "a", 35)) == :counted
  expect steward.standing("ana").cash == 15 and steward.route("ana") == "handover a"
  expect steward.report(event("ana", :handover, "a", 45)) == :counted
  expect steward.standing("ana").cash == 60 and steward.route("ana") == ""
  expect steward.offer(order("a"), beto) == :taken
}

test "a handover that's reported before its pickup leaves the pickup to come" {
  var steward = fleet(50)
  expect steward.offer(order("a", purchase: 30, collection: 40), ana) == :approved
  expect steward.report(event("ana", :handover, "a", 40)) == :counted
  expect steward.route("ana") == "pickup a"
}

test "a repeated deposit notice counts once" {
  var steward = fleet(180)
  expect steward.report(event("ana", :deposit, "n1", 60)) == :counted
  expect steward.report(event("ana", :deposit, "n2", 60)) == :counted
  expect steward.report(event("ana", :deposit, "n1", 60)) == :repeated
  expect steward.standing("ana").cash == 60
}

test "a repeat of any kind counts once, and one with another amount is refused" {
  var steward = fleet(1000)
  report = event("ana", each(EntryKind.all), "a", 300)
  expect steward.report(report) is not :repeated
  before = steward
  expect steward.report(report) == :repeated
  expect steward.report(Report { ..report, amount: 301 }) fails :conflict
  expect steward == before
}

test "a notice that comes back with another amount or courier is refused" {
  var steward = fleet(100)
  notice = event("ana", each(:deposit, :change), "n", 60)
  expect steward.report(notice) == :counted
  before = steward
  expect steward.report(Report { ..notice, amount: 61 }) fails :conflict
  expect steward.report(Report { ..notice, courier: "beto" }) fails :conflict
  expect steward.report(Report { ..notice, courier: "carla" }) fails :unknown_courier
  expect steward == before
}

test "a pickup that was never approved is counted, and isn't projected again" {
  var steward = fleet(50)
  expect steward.report(event("ana", :pickup, "a", 45)) == :unplanned
  expect steward.offer(order("a", purchase: 45, collection: 60), ana) == :approved
  expect steward.standing("ana").cash == 5 and steward.route("ana") == "handover a"
}

// ---- The owner's worked cases ----

test "a route counts on a handover that another courier reported, until its own is reported" {
  var steward = ana_has_a()
  expect steward.report(event("ana", :pickup, "a", 0)) == :counted
  expect steward.report(event("beto", :handover, "a", 80_000)) == :unplanned
  expect steward.standing("beto").cash == 180_000
  expect steward.offer(f, ana) == :approved and steward.advise("ana", block(0)) == :carry_on

  expect steward.report(event("ana", :handover, "a", 0)) == :counted
  expect steward.standing("ana").cash == 100_000
  expect steward.advise("ana", block(0))
    == :go(Errand { ..errand_now(:collect_change, 100_000, true), next_stop: pickup_of("f") })
}
