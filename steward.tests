import ./src/samples { order, usual_terms }

// Ana carries the given cash, and Beto carries 50. Both have a limit of 200.
fn fleet(ana_cash: Pesos) -> Steward {
  var steward = Steward.new()
  steward.enroll("ana", usual_terms, ana_cash)
  steward.enroll("beto", usual_terms, 50)
  steward
}

const ana = Candidate { courier: "ana" }
const beto = Candidate { courier: "beto" }

fn ana_at(pickup_before: Int, handover_before: Int) -> Candidate {
  Candidate { courier: "ana", placement: Placement { pickup_before, handover_before } }
}

fn Steward.route(self, courier: Str) -> Text {
  @standing(courier).stops.map(stop => "{stop.kind.name} {stop.order}").join(", ")
}

test "a courier is enrolled once" {
  var steward = fleet(70)
  expect steward.enroll("ana", usual_terms, 0) fails :already_enrolled
  expect steward.standing("ana").cash == 70
  expect steward.standing("carla") fails :unknown_courier
  expect steward.offer(order("a"), Candidate { courier: "carla" }) fails :unknown_courier
}

test "an offer is judged with the orders that the courier already has" {
  var steward = fleet(50)
  expect steward.offer(order("a", collection: 100), ana) == :approved
  expect steward.offer(order("b", collection: 51), ana)
    == :unsafe(Breach { stop: 3, kind: :over_limit, by: 1 })
  expect steward.offer(order("b", collection: 50), ana) == :approved
  expect steward.route("ana") == "pickup a, handover a, pickup b, handover b"
}

test "a purchase can be paid for by an earlier handover, but not by a later one" {
  var steward = fleet(0)
  expect steward.offer(order("a", collection: 100), ana) == :approved
  expect steward.offer(order("b", purchase: 80), ana_at(1, 2))
    == :unsafe(Breach { stop: 1, kind: :short, by: 80 })
  expect steward.offer(order("b", purchase: 80), ana_at(2, 2)) == :approved
}

test "an added order can't spend what a later pickup needs" {
  var steward = fleet(100)
  expect steward.offer(order("a", purchase: 80), ana) == :approved
  expect steward.offer(order("b", purchase: 30, collection: 40), ana_at(0, 1))
    == :unsafe(Breach { stop: 1, kind: :short, by: 10 })
  expect steward.offer(order("b", purchase: 30, collection: 40), ana_at(0, 0)) == :approved
  expect steward.route("ana") == "pickup b, handover b, pickup a, handover a"
}

test "a courier over the limit can only take a purchase that drains them" {
  var steward = fleet(250)
  expect steward.offer(order("a"), ana) == :unsafe(Breach { stop: 0, kind: :over_limit, by: 50 })
  expect steward.offer(order("b", purchase: 50), ana) == :approved
}

test "a placement has to be on the route, with the pickup first" {
  var steward = fleet(50)
  expect steward.offer(order("a"), ana) == :approved
  bad = each(ana_at(-1, 0), ana_at(2, 1), ana_at(2, 3))
  expect steward.offer(order("b"), bad) fails :bad_placement
}

test "an order is given out once" {
  var steward = fleet(50)
  expect steward.offer(order("a"), ana) == :approved
  expect steward.offer(order("a"), ana) == :already_theirs
  expect steward.offer(order("a"), beto) == :taken
  expect steward.route("ana") == "pickup a, handover a" and steward.route("beto") == ""
}

test "new terms apply to the next offer" {
  var steward = fleet(50)
  steward.set_terms("ana", Terms { ..usual_terms, limit: 300 })
  expect steward.offer(order("a", collection: 250), ana) == :approved
  expect steward.set_terms("carla", usual_terms) fails :unknown_courier
}
