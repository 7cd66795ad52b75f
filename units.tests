expect from_float(0.07) == 70_000_000_000_000
expect from_float(0.0) == 0 and from_float(1.0) == one

test "only a probability has units" {
  expect from_float(each(-1e-300, 1.0 + F64.epsilon(), F64.infinity(), 0.0 / 0.0)) is none
}

test "no unit is lost on the way through a float" (chance: Chance) {
  expect from_float(to_float(chance)) == chance
}
