import ./money { max_balance, max_pesos }
import ./samples { key }

test "each kind of entry moves the cash its own way" {
  var ledger = Ledger.new(1000)
  ledger.record(key(:pickup, "a"), 300)
  expect ledger.cash == 700
  ledger.record(key(:handover, "a"), 450)
  expect ledger.cash == 1150
  ledger.record(key(:deposit, "a"), 1100)
  expect ledger.cash == 50
  ledger.record(key(:change, "a"), 20)
  expect ledger.cash == 70
}

test "a deposit may be reported ahead of the cash that funded it" {
  var ledger = Ledger.new(0)
  ledger.record(key(:deposit, "n"), 400)
  expect ledger.cash == -400
  ledger.record(key(:handover, "a"), 500)
  expect ledger.cash == 100
}

test "a balance that would overflow is refused" {
  var ledger = Ledger.new(0)
  for n in 0..max_balance / max_pesos { ledger.record(key(:change, "{n}"), max_pesos) }
  expect ledger.record(key(:change, "one more"), 1) fails CashOutOfRange {}
  expect ledger.cash == max_balance

  ledger.record(key(:deposit, "n"), 1)
  ledger.record(key(:change, "one more"), 0)
  expect ledger.correct(key(:change, "one more"), 2) fails CashOutOfRange {}
  expect ledger.entries[key(:change, "one more")] == 0 and ledger.cash == max_balance - 1
  ledger.correct(key(:change, "one more"), 1)
  expect ledger.cash == max_balance
}
