import /src/errands { Errand }
import /src/samples { block, handover_of, order, pickup_of, usual_terms }

test "an offer is judged with the orders that the courier already has" {
  var steward = fleet(50)
  expect steward.offer(order("a", collection: 100), ana) == :approved
  expect steward.offer(order("b", collection: 51), ana)
    == :unsafe(Breach { stop: 3, kind: :over_limit, by: 1 })
  expect steward.offer(order("b", collection: 50), ana) == :approved
  expect steward.route("ana") == "pickup a, handover a, pickup b, handover b"
  expect steward.standing("ana").projected == [50, 150, 150, 200]
}

test "a purchase can be paid for by an earlier handover, but not by a later one" {
  var steward = fleet(0)
  expect steward.offer(order("a", collection: 100), ana) == :approved
  expect steward.offer(order("b", purchase: 80), ana_at(handover_of("a"), none))
    == :unsafe(Breach { stop: 1, kind: :short, by: 80 })
  expect steward.offer(order("b", purchase: 80), ana_at(none, none)) == :approved
}

test "an added order can't spend what a later pickup needs" {
  var steward = fleet(100)
  expect steward.offer(order("a", purchase: 80), ana) == :approved
  expect steward.offer(
    order("b", purchase: 30, collection: 40),
    ana_at(pickup_of("a"), handover_of("a")),
  ) == :unsafe(Breach { stop: 1, kind: :short, by: 10 })
  expect steward.offer(
    order("b", purchase: 30, collection: 40),
    ana_at(pickup_of("a"), pickup_of("a")),
  ) == :approved
  expect steward.route("ana") == "pickup b, handover b, pickup a, handover a"
}

test "a courier over the limit can only take a purchase that drains them" {
  var steward = fleet(250)
  expect steward.offer(order("a"), ana) == :unsafe(Breach { stop: 0, kind: :over_limit, by: 50 })
  expect steward.offer(order("b", purchase: 50), ana) == :approved
}

test "a deposit makes room for an order" {
  var steward = fleet(180)
  expect steward.offer(order("a", collection: 100), ana) is :unsafe(_)
  expect steward.report(event("ana", :deposit, "n", 80)) == :counted
  expect steward.offer(order("a", collection: 100), ana) == :approved
}

test "a placement has to be on the route, with the pickup first" {
  var steward = fleet(50)
  expect steward.offer(order("a"), ana) == :approved
  expect steward.offer(order("c"), beto) == :approved
  before = steward
  expect steward.offer(order("b"), ana_at(none, handover_of("a"))) fails :bad_placement

  // These are nobody's stop, Beto's, and the order's own.
  missing = each(pickup_of("z"), handover_of("c"), pickup_of("b"))
  other = each(none, some(pickup_of("a")))
  stale = each(ana_at(missing, other), ana_at(other, missing))
  expect steward.offer(order("b"), stale) == :route_changed
  expect steward == before
}

test "an order that's canceled or given out is called so, whatever its placement" {
  var steward = fleet(50)
  expect steward.offer(order("a"), ana) == :approved
  expect steward.offer(order("b"), beto) == :approved
  steward.cancel("c")
  misplaced = ana_at(none, pickup_of(each("a", "z")))
  expect steward.offer(order("a"), misplaced) == :already_theirs
  expect steward.offer(order("b"), misplaced) == :taken
  expect steward.offer(order("c"), misplaced) == :canceled
}

test "an order is given out once" {
  var steward = fleet(50)
  expect steward.offer(order("a"), ana) == :approved
  expect steward.offer(order("a"), ana) == :already_theirs
  expect steward.offer(order("a"), beto) == :taken
  expect steward.route("ana") == "pickup a, handover a" and steward.route("beto") == ""
}

test "a purchase goes to the courier with the most to drain, and a sale to the one with the least" {
  steward = fleet(120)
  expect steward.rank(order("a", purchase: 40), [beto, ana]) == [1, 0]
  expect steward.rank(order("a", purchase: 40, collection: 45), [ana, beto]) == [1, 0]
  expect steward.rank(order("a"), each([ana, beto], [beto, ana])) == [0, 1]
}

test "ranking goes by the end of each route, and by each courier's own target" {
  var steward = fleet(120)
  expect steward.offer(order("a", collection: 80), beto) == :approved
  expect steward.rank(order("b", purchase: 40), [ana, beto]) == [1, 0]
  steward.set_terms("beto", Terms { ..usual_terms, target: 70 })
  expect steward.rank(order("b", purchase: 40), [beto, ana]) == [1, 0]
}

test "ranking leaves out those who would be refused" {
  var steward = fleet(120)
  expect steward.rank(order("a", purchase: 51), [beto, ana]) == [1]
  expect steward.rank(order("a", collection: 81), [beto, ana]) == [0]
  expect steward.rank(order("a"), [ana, Candidate { courier: "carla" }]) fails :unknown_courier
  steward.cancel("a")
  expect steward.rank(order("a"), [beto, ana]) == []
}

test "a cancellation can overtake its offer" {
  var steward = fleet(50)
  steward.cancel("a")
  expect steward.offer(order("a"), ana) == :canceled
}

test "an order can be withdrawn until it's started" {
  var steward = fleet(50)
  expect steward.offer(order("a"), beto) == :approved
  steward.withdraw("beto", "a")
  expect steward.route("beto") == ""
  expect steward.offer(order("a"), ana) == :approved
  expect steward.withdraw("beto", "a") fails :not_theirs
  _ = steward.report(event("ana", each(:pickup, :handover), "a", 0))
  expect steward.withdraw("ana", "a") fails :already_started
}

// ---- The owner's worked cases ----

test "a report that comes after dispatch has read the route doesn't move a placement" {
  var steward = ana_has_a()
  early = ana_at(handover_of("a"), handover_of("a"))
  expect steward.offer(f, early) == :unsafe(Breach { stop: 1, kind: :short, by: 50_000 })
  expect steward.report(event("ana", :pickup, "a", 0)) == :counted
  expect steward.offer(f, early) == :unsafe(Breach { stop: 0, kind: :short, by: 50_000 })
  expect steward.offer(f, ana) == :approved
}

test "a placement before a stop that's gone is refused, and left out of a ranking" {
  var steward = ana_has_a()
  match each("delivered", "canceled", "withdrawn") {
    "canceled" => steward.cancel("a")
    "withdrawn" => steward.withdraw("ana", "a")
    else => {
      expect steward.report(event("ana", :pickup, "a", 0)) == :counted
      expect steward.report(event("ana", :handover, "a", 80_000)) == :counted
    }
  }

  stale = ana_at(handover_of("a"), handover_of("a"))
  expect steward.offer(g, stale) == :route_changed
  expect steward.standing("ana").stops == []
  expect steward.rank(g, [stale, beto]) == [1]
}

test "an order may go around a stop, with its pickup first" {
  var steward = ana_has_a()
  expect steward.offer(g, ana_at(handover_of("a"), pickup_of("a"))) fails :bad_placement
  expect steward.report(event("ana", :pickup, "a", 0)) == :counted
  expect steward.offer(g, ana_at(handover_of("a"), none)) == :approved
  expect steward.standing("ana").stops == [g.pickup(), a.handover(), g.handover()]
  expect steward.standing("ana").projected == [70_000, 150_000, 150_000]
}

test "ranking and approvals don't know of a deposit until its notice comes" {
  var steward = owners_fleet(180_000)
  expect steward.advise("ana", block(0)) == :go(errand_now(:deposit, 130_000, false))
  expect steward.rank(b, [beto, ana]) == [1, 0]
  expect steward.offer(b, ana) == :approved

  expect steward.report(event("ana", :deposit, "n1", 130_000)) == :counted
  expect steward.advise("ana", block(0))
    == :go(Errand { ..errand_now(:collect_change, 90_000, true), next_stop: pickup_of("b") })
}
