import /src/samples { order }

test "reports move the cash by what was really paid, and finish their stops" {
  var steward = fleet(50)
  expect steward.offer(order("a", purchase: 30, collection: 40), ana) == :approved
  expect steward.report(event("ana", :pickup, "a", 35)) == :counted
  expect steward.standing("ana").cash == 15 and steward.route("ana") == "handover a"
  expect steward.report(event("ana", :handover, "a", 45)) == :counted
  expect steward.standing("ana").cash == 60 and steward.route("ana") == ""
  expect steward.offer(order("a"), beto) == :taken
}

test "a handover that's reported before its pickup leaves the pickup to come" {
  var steward = fleet(50)
  expect steward.offer(order("a", purchase: 30, collection: 40), ana) == :approved
  expect steward.report(event("ana", :handover, "a", 40)) == :counted
  expect steward.route("ana") == "pickup a"
}

test "a repeated deposit notice counts once" {
  var steward = fleet(180)
  expect steward.report(event("ana", :deposit, "n1", 60)) == :counted
  expect steward.report(event("ana", :deposit, "n2", 60)) == :counted
  expect steward.report(event("ana", :deposit, "n1", 60)) == :repeated
  expect steward.standing("ana").cash == 60
}

test "a notice that comes back with another amount or courier is refused" {
  var steward = fleet(100)
  notice = event("ana", each(:deposit, :change), "n", 60)
  expect steward.report(notice) == :counted
  before = steward
  expect steward.report(Report { ..notice, amount: 61 }) fails :conflict
  expect steward.report(Report { ..notice, courier: "beto" }) fails :conflict
  expect steward.report(Report { ..notice, courier: "carla" }) fails :unknown_courier
  expect steward == before
}

test "a pickup that was never approved is counted, and isn't projected again" {
  var steward = fleet(50)
  expect steward.report(event("ana", :pickup, "a", 45)) == :unplanned
  expect steward.offer(order("a", purchase: 45, collection: 60), ana) == :approved
  expect steward.standing("ana").cash == 5 and steward.route("ana") == "handover a"
}
