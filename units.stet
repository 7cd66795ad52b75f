// Probabilities are kept in whole units, so that no rounding error builds up in the accounts.

// A probability of 1. It's below 2^53, so a float holds any probability's units exactly.
pub const one = 1_000_000_000_000_000

pub type Chance = Int where 0 <= it <= one

// More than a series could earn if it made as many discoveries as a Size can count.
pub const most: i128 = i128(one) << 56

// A sum of probabilities. An Int could overflow after some thousands of discoveries.
pub type Amount = i128 where 0 <= it <= most

// A sum of grants. Nothing that was earned limits it, so it can pass `most`.
pub type Total = i128 where it >= 0

// The bound is half a unit, and some more for the rounding of the floats themselves.
pub spec fn is_near(chance: Chance, probability: F64) -> Bool {
  (F64(chance) - probability * 1e15).abs() <= 0.75
}

// Rounds to the nearest unit. Returns none for anything outside 0 to 1, including NaN.
pub fn from_float(probability: F64) -> Chance? {
  claim (result is not none) == (0.0 <= probability <= 1.0)
  claim if result is some(chance) { is_near(chance, probability) }

  if not 0.0 <= probability <= 1.0 { return none }
  nearest(probability)
}

// Rounds to the nearest unit, and only then checks that the number is from 0 to 1.
pub fn nearest(number: F64) -> Chance? {
  claim if 0.0 <= number <= 1.0 { result is not none }
  claim if result is some(chance) { is_near(chance, number) }

  (number * F64(one)).round().to_int(0, one)
}

// Users are given floats, and p-values are judged by them, so the accounts only mean something if
// this is right.
pub fn to_float(amount: Total) -> F64 {
  claim identical(result, F64(amount) / 1e15)
  claim if amount <= one { (result * 1e15 - F64(amount)).abs() <= 0.25 }
  claim if amount < one { result < 1.0 }

  F64(amount) / F64(one)
}

// A float tells every probability from the next, so comparing floats is as good as comparing units.
pub proof fn floats_lose_nothing(a: Chance, b: Chance) {
  claim from_float(to_float(a)) == a
  claim (to_float(a) <= to_float(b)) == (a <= b)
}

// Comparing a p-value with a threshold's float is right to within half a unit.
pub proof fn comparing_is_close(p_value: F64, threshold: Chance) {
  require 0.0 <= p_value <= 1.0
  claim if p_value <= to_float(threshold) { p_value * 1e15 <= F64(threshold) + 0.5 }
  claim if not p_value <= to_float(threshold) { p_value * 1e15 >= F64(threshold) - 0.5 }
}

pub fn divide_up(amount: Amount, divisor: Int) -> Amount {
  require divisor > 0
  claim result <= amount
  claim (result - 1) * divisor < amount <= result * divisor

  if amount == 0 { 0 } else { (amount - 1) / divisor + 1 }
}
