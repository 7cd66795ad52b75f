// A series' settings, and the decisions that depend only on them.
import ./units { Amount, Chance, one }

// A setting that's strictly between 0 and 1.
pub type Level = Chance where 0 < it < one

pub type Rule = lord | saffron(lambda: Level)

pub data Plan {
  rule: Rule,
  alpha: Level,
  starting_allowance: Level,
  warn_at: Chance,
  warn_threshold: Chance,
} where starting_allowance <= alpha

pub type BadSetting = alpha | lambda | starting_allowance | warn_at | warn_threshold | floor

pub BadSetting is Shown {
  fn text(self) -> Text {
    match self {
      :alpha => "alpha must be above 0 and below 1, to 15 decimal places"
      :lambda => "lambda must be above 0 and below 1, to 15 decimal places"
      :starting_allowance => "starting_allowance must be above 0, and no more than alpha"
      :warn_at => "warn_at must be from 0 to 1"
      :warn_threshold => "warn_threshold must be from 0 to 1"
      :floor => "floor must be from 0 to the cap, which is alpha for LORD and lambda for SAFFRON"
    }
  }
}

// Whether the settings are in range, once they're rounded to units.
pub spec fn are_valid(
  alpha: F64,
  starting_allowance: F64?,
  warn_at: F64?,
  warn_threshold: F64?,
) -> Bool {
  target = units.from_float(alpha) else return false
  if starting_allowance is some(given) {
    if not (units.from_float(given) is some(start) and 0 < start <= target) { return false }
  }

  0 < target < one and 0.0 <= (warn_at else 0.0) <= 1.0 and 0.0 <= (warn_threshold else 0.0) <= 1.0
}

// Whether a floor is from 0 to the cap, once it's rounded to units.
pub spec fn is_valid_floor(floor: F64, cap: Int) -> Bool {
  units.nearest(floor) is some(rounded) and rounded <= cap
}

// Whether the plan has the settings that the user gave, and the defaults for the rest.
pub spec fn Plan.has_settings(
  self,
  alpha: F64,
  starting_allowance: F64?,
  warn_at: F64?,
  warn_threshold: F64?,
) -> Bool {
  has_start = match starting_allowance {
    some(given) => units.is_near(@starting_allowance, given)
    none => @alpha <= 2 * @starting_allowance <= @alpha + 1
  }

  has_warning = match warn_at {
    some(given) => units.is_near(@warn_at, given)
    none => 20 * @warn_at <= @starting_allowance < 20 * (@warn_at + 1)
  }

  has_warn_threshold = match warn_threshold {
    some(given) => units.is_near(@warn_threshold, given)
    none => 50_000 * @warn_threshold <= @alpha < 50_000 * (@warn_threshold + 1)
  }

  units.is_near(@alpha, alpha) and has_start and has_warning and has_warn_threshold
}

pub fn Plan.new(
  rule: Rule,
  alpha: F64,
  starting_allowance: F64?,
  warn_at: F64?,
  warn_threshold: F64?,
) -> Plan fails BadSetting {
  claim succeeds == are_valid(alpha, starting_allowance, warn_at, warn_threshold)
  claim if succeeds {
    result.rule == rule and result.has_settings(alpha, starting_allowance, warn_at, warn_threshold)
  }

  target = to_level(alpha) else fail :alpha
  start = if starting_allowance is some(given) {
    to_level(given) else fail :starting_allowance
  } else {
    target.ceil_div(2)
  }

  if start > target { fail :starting_allowance }
  low = if warn_at is some(given) { units.from_float(given) else fail :warn_at } else { start / 20 }
  tiny = if warn_threshold is some(given) {
    units.from_float(given) else fail :warn_threshold
  } else {
    default_warn_threshold(target)
  }

  Plan { rule, alpha: target, starting_allowance: start, warn_at: low, warn_threshold: tiny }
}

pub fn default_warn_threshold(alpha: Level) -> Chance { alpha / 50_000 }

pub fn to_level(setting: F64) -> Level? {
  claim if 1e-15 <= setting <= 0.999999999999999 { result is not none }

  Level.of(try units.from_float(setting))
}

// All the allowance that a series has been given. Each discovery is worth alpha, and the starting
// allowance is an advance on the first.
pub fn Plan.earned(self, discoveries: Size) -> Amount {
  claim result == if discoveries > 0 { @alpha * discoveries } else { @starting_allowance }

  if discoveries == 0 { @starting_allowance } else { i128(@alpha) * discoveries }
}

// The cap, which no threshold or floor can pass. When many discoveries come back at once, LORD's
// formula can pass 1, which would make a discovery of any result. So it's held to alpha.
//
// This isn't named `cap` only because importers have recorded it (see AGENTS.md).
pub fn Plan.highest_threshold(self) -> Level {
  claim result == if @rule is :saffron(lambda) { lambda } else { @alpha }

  match @rule {
    :lord => @alpha
    :saffron(lambda) => lambda
  }
}

// The floor can change while a series runs, so it's checked against the plan but isn't part of it.
pub fn Plan.to_floor(self, setting: F64) -> Chance fails BadSetting {
  claim if is_valid_floor(setting, @highest_threshold()) { succeeds } else { fails :floor }
  claim if succeeds {
    result <= @highest_threshold() and units.is_near(result, setting)
  }

  floor = units.nearest(setting) else fail :floor
  if floor > @highest_threshold() { fail :floor }
  floor
}

// The chance that a test of pure noise gets no refund.
fn Plan.chance_of_paying(self) -> Chance {
  match @rule {
    :lord => one
    :saffron(lambda) => one - lambda
  }
}

// What a threshold costs. SAFFRON charges more than the threshold itself, to make up for the tests
// of noise that it refunds.
pub fn Plan.price_of(self, threshold: Chance) -> Amount {
  claim match @rule {
    :lord => result == threshold
    :saffron(lambda) => (result - 1) * (one - lambda) < threshold * one <= result * (one - lambda)
  }

  units.divide_up(i128(threshold) * one, @chance_of_paying())
}

// The highest threshold that a stake pays for.
pub fn Plan.threshold_for(self, stake: Amount) -> Chance {
  claim result <= @highest_threshold() and @price_of(result) <= stake
  claim result == @highest_threshold() or @price_of(result + 1) > stake

  if stake >= @price_of(@highest_threshold()) { return @highest_threshold() }
  Int(stake * @chance_of_paying() / one)
}

// SAFFRON refunds a "candidate", which is a test whose p-value is no more than lambda.
pub fn Plan.refunds(self, p_value: F64) -> Bool {
  claim result == (@rule is :saffron(lambda) and p_value <= units.to_float(lambda))

  match @rule {
    :lord => false
    :saffron(lambda) => p_value <= units.to_float(lambda)
  }
}
