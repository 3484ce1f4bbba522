import /src/samples { bank, order, usual_terms }

fn busy_fleet() -> Steward {
  var steward = fleet(100)
  steward.set_cash_points([bank(1)])
  _ = steward.offer(order("a", purchase: 30), ana)
  _ = steward.offer(order("b", collection: 30), beto)
  _ = steward.report(event("ana", :pickup, "a", 30))
  _ = steward.report(event("ana", :deposit, "n", 20))
  steward.cancel("a")
  steward
}

test "a restart forgets no notice, debt or order" {
  var steward = Steward.load(busy_fleet().save())
  expect steward == busy_fleet()
  expect steward.report(event("ana", :deposit, "n", 20)) == :repeated
  expect steward.debts("ana") == [Debt { order: "a", amount: 30 }]
  expect steward.offer(order("b"), ana) == :taken
}

test "a snapshot that's damaged or cut short is refused" {
  snapshot = busy_fleet().save()
  for at in 0..snapshot.size {
    var damaged = copy snapshot
    damaged[at] ^= 1
    expect Steward.load(damaged) fails :bad_snapshot
    expect Steward.load(snapshot[..at]) fails :bad_snapshot
  }
}

fn with_checksum(body: [u8]) -> List<u8> { concat([crc.crc32(0, body).be_bytes(), body]) }

test "a snapshot with a good checksum is refused if it doesn't hold a steward" {
  body = busy_fleet().save()[4..]
  expect Steward.load(with_checksum(body)) == busy_fleet()
  expect Steward.load(with_checksum(body[..each(0, body.size - 1)])) fails :bad_snapshot
  expect Steward.load(with_checksum(body + [0])) fails :bad_snapshot
}

test "a snapshot with a good checksum is refused if it contradicts itself" {
  var steward = fleet(50)
  _ = steward.offer(order("waiting"), ana)
  _ = steward.report(event("ana", :deposit, "notice", 10))
  steward.enroll("carla", usual_terms, 0x4567)
  steward.cancel("Waiting")
  var body = copy steward.save()[4..]
  expect Steward.load(with_checksum(body)) == steward

  // Carla's cash, the notice and the order are each saved more than once, and this changes just one
  // copy. Changing "Waiting" instead cancels the order that's on Ana's route.
  carla_cash = u16(0x4567).le_bytes()
  part = each(carla_cash[..], "notice".bytes, "waiting".bytes, "Waiting".bytes)
  at = body.find_bytes(part) else panic("it was saved")
  body[at] ^= 0x20
  expect Steward.load(with_checksum(body)) fails :bad_snapshot
}

test "a snapshot with a good checksum is refused if a statement doesn't add up" {
  var steward = going_home(0, 0)
  _ = steward.report(event("ana", :change, "n", 0x1100))
  _ = steward.report(event("ana", :change, "m", 0x2200))
  _ = steward.report(event("ana", :deposit, "n", 0x0100))
  expect steward.settle("ana", "sat") is :made(made) and made.change == 0x3300
  var body = copy steward.save()[4..]
  expect Steward.load(with_checksum(body)) == steward

  at = body.find_bytes(u16(0x3300).le_bytes()) else panic("it was saved")
  body[at] += 1
  expect Steward.load(with_checksum(body)) fails :bad_snapshot
}

test "a snapshot with a good checksum is refused if it has repaid more than a debt" {
  var steward = going_home(0, 0x3300)
  _ = steward.repay("r", to_ana(0x1000, :by_transfer))
  _ = steward.repay("s", to_ana(0x2200, :by_transfer))
  var body = copy steward.save()[4..]
  expect Steward.load(with_checksum(body)) == steward

  at = body.find_bytes(u16(0x3200).le_bytes()) else panic("it was saved")
  body[at + 1] += 2
  expect Steward.load(with_checksum(body)) fails :bad_snapshot
}
