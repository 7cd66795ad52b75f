import ./units { Chance, one }

fn purse_of(amount: Amount) -> Purse {
  var purse = Purse.empty()
  purse.deposit(amount)
  purse
}

test "the shares of a deposit fall off as 0.45 / n^1.5" {
  var purse = purse_of(one), previous = 1.0
  for n in 1..=100_000 {
    share = units.to_float(purse.draw().total())
    expect share < previous
    if n >= 10 { expect 0.42 < share * F64(n).pow(1.5) < 0.48 }
    previous = share
  }
}

test "a deposit is spent to its last unit" {
  var purse = purse_of(1000), spent: i128 = 0
  for _ in 0..1000 { spent += purse.draw().total() }
  expect spent == 1000 and purse.total() == 0 and purse.draw().total() == 0
}

test "no unit is made or lost" (deposits: List<Chance>) {
  var purse = Purse.empty(), expected: i128 = 0
  for amount in deposits {
    purse.deposit(amount)
    expected += amount - purse.draw().total()
    expect purse.total() == expected
  }
}
