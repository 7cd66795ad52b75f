// Probabilities are kept in whole units, so that no rounding error builds up in the accounts.

// A probability of 1. It's below 2^53, so a float holds any probability's units exactly.
pub const one = 1_000_000_000_000_000

pub type Chance = Int where 0 <= it <= one

// More than a series could earn if it made as many discoveries as a Size can count.
pub const most: i128 = i128(one) << 56

// A sum of probabilities. An Int could overflow after some thousands of discoveries.
pub type Amount = i128 where 0 <= it <= most

// Rounds to the nearest unit. Returns none for anything outside 0 to 1, including NaN.
pub fn from_float(probability: F64) -> Chance? {
  if not 0.0 <= probability <= 1.0 { return none }
  (probability * F64(one)).round().to_int(0, one)
}

pub fn to_float(amount: Amount) -> F64 { F64(amount) / F64(one) }

pub fn divide_up(amount: Amount, divisor: Int) -> Amount {
  require divisor > 0
  claim result <= amount
  claim (result - 1) * divisor < amount <= result * divisor

  if amount == 0 { 0 } else { (amount - 1) / divisor + 1 }
}
