// A series' settings, and the decisions that depend only on them.
import ./units { Amount, Chance, one }

// A setting that's strictly between 0 and 1.
pub type Level = Chance where 0 < it < one

pub data Plan { alpha: Level, starting_allowance: Level } where starting_allowance <= alpha

pub type BadSetting = alpha | starting_allowance

pub BadSetting is Shown {
  fn text(self) -> Text {
    match self {
      :alpha => "alpha must be above 0 and below 1, to 15 decimal places"
      :starting_allowance => "starting_allowance must be above 0, and no more than alpha"
    }
  }
}

pub fn Plan.new(alpha: F64, starting_allowance: F64?) -> Plan fails BadSetting {
  target = to_level(alpha) else fail :alpha
  start = if starting_allowance is some(given) {
    to_level(given) else fail :starting_allowance
  } else {
    target.ceil_div(2)
  }

  if start > target { fail :starting_allowance }
  Plan { alpha: target, starting_allowance: start }
}

fn to_level(setting: F64) -> Level? { Level.of(try units.from_float(setting)) }

// All the allowance that a series has been given. Each discovery is worth alpha, and the starting
// allowance is an advance on the first.
pub fn Plan.earned(self, discoveries: Size) -> Amount {
  if discoveries == 0 { @starting_allowance } else { i128(@alpha) * discoveries }
}

// The threshold that a test gets for its stake. When many discoveries come back at once, LORD's
// formula can pass 1, which would make a discovery of any result. So it's held to alpha.
pub fn Plan.threshold_for(self, stake: Amount) -> Chance { Int(min(stake, i128(@alpha))) }
