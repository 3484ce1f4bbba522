import /src/errands { Errand }
import /src/samples { block, order, pickup_of, usual_terms }

test "a courier is enrolled once" {
  var steward = fleet(70)
  expect steward.enroll("ana", usual_terms, 0) fails :already_enrolled
  expect steward.standing("ana").cash == 70
  expect steward.standing("carla") fails :unknown_courier
  expect steward.offer(order("a"), Candidate { courier: "carla" }) fails :unknown_courier
}

test "new terms apply to the next offer" {
  var steward = fleet(50)
  steward.set_terms("ana", Terms { ..usual_terms, limit: 300 })
  expect steward.offer(order("a", collection: 250), ana) == :approved
  expect steward.set_terms("carla", usual_terms) fails :unknown_courier
}

test "ending or starting a shift twice changes nothing" {
  var steward = fleet(50)
  expect steward.standing("ana").is_on_shift
  for is_on_shift in [true, false, true] {
    steward.set_shift("ana", is_on_shift)
    expect steward.standing("ana").is_on_shift == is_on_shift
    expect steward.standing("beto").is_on_shift
    before = steward
    steward.set_shift("ana", is_on_shift)
    expect steward == before
  }

  expect steward.set_shift("carla", each(true, false)) fails :unknown_courier
}

test "a courier who is off shift keeps their stops, and their reports count" {
  var steward = fleet(50)
  expect steward.offer(order("a", purchase: 30), ana) == :approved
  steward.set_shift("ana", false)
  expect steward.route("ana") == "pickup a, handover a"
  expect steward.report(event("ana", :pickup, "a", 30)) == :counted
  expect steward.standing("ana").cash == 20 and steward.route("ana") == "handover a"
}

test "a free order is refused off shift whatever its placement, and any other is called what it is" {
  var steward = fleet(50)
  expect steward.offer(order("a"), ana) == :approved
  expect steward.offer(order("b"), beto) == :approved
  steward.cancel("c")
  steward.set_shift("ana", false)
  before = steward

  // The second placement has the handover first, and the third names a stop that's gone.
  placed = each(ana, ana_at(none, pickup_of("a")), ana_at(pickup_of("z"), none))
  expect steward.offer(order("d", purchase: each(0, 51)), placed) == :off_shift
  expect steward.rank(order("d"), [placed, beto]) == [1]
  expect steward.offer(order("a"), placed) == :already_theirs
  expect steward.offer(order("b"), placed) == :taken
  expect steward.offer(order("c"), placed) == :canceled
  expect steward == before
}

// ---- The owner's worked cases ----

fn deposit_after_a(amount: Int) -> Advice {
  :go(Errand { ..errand_now(:deposit, amount, false), before_stop: 2 })
}

test "a courier whose shift has ended takes no more orders until it starts again" {
  var steward = ana_has_a()
  steward.set_shift("ana", false)
  expect steward.offer(g, ana) == :off_shift
  expect steward.offer(g, ana_at(pickup_of("c"), none)) == :off_shift
  expect steward.offer(a, ana) == :already_theirs
  expect steward.rank(g, [ana, beto]) == [1]
  expect steward.advise("ana", block(0)) == deposit_after_a(180_000)
  expect steward.settle("ana", "sat") fails :stops_left

  steward.set_shift("ana", true)
  expect steward.advise("ana", block(0)) == deposit_after_a(130_000)
  expect steward.offer(g, ana) == :approved
}
