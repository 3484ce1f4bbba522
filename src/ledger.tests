import ./money { max_balance, max_pesos }
import ./samples { key }

test "each kind of entry moves the cash its own way" {
  var ledger = Ledger.new(1000)
  expect ledger.record(key(:pickup, "a"), 300) and ledger.cash == 700
  expect ledger.record(key(:handover, "a"), 450) and ledger.cash == 1150
  expect ledger.record(key(:deposit, "a"), 1100) and ledger.cash == 50
  expect ledger.record(key(:change, "a"), 20) and ledger.cash == 70
}

test "a repeat counts once, and one with another amount is refused" {
  var ledger = Ledger.new(1000)
  event = key(each(EntryKind.all), "a")
  expect ledger.record(event, 300)
  cash = ledger.cash
  expect not ledger.record(event, 300)
  expect ledger.record(event, 301) fails :conflict
  expect ledger.cash == cash
}

test "a deposit may be reported ahead of the cash that funded it" {
  var ledger = Ledger.new(0)
  expect ledger.record(key(:deposit, "n"), 400) and ledger.cash == -400
  expect ledger.record(key(:handover, "a"), 500) and ledger.cash == 100
}

test "a balance that would overflow is refused" {
  var ledger = Ledger.new(0)
  for n in 0..max_balance / max_pesos { _ = ledger.record(key(:change, "{n}"), max_pesos) }
  expect ledger.record(key(:change, "one more"), 1) fails :out_of_range
  expect ledger.cash == max_balance

  expect ledger.record(key(:deposit, "n"), 1) and ledger.record(key(:change, "one more"), 0)
  expect not ledger.correct(key(:change, "one more"), 2)
  expect ledger.entries[key(:change, "one more")] == 0 and ledger.cash == max_balance - 1
  expect ledger.correct(key(:change, "one more"), 1) and ledger.cash == max_balance
}
