// Checks the statistical promise itself, on simulated tests where the truth is known.
import fdr { Series }
import random
import ./helpers/steps { Step, in_255ths }

data Trial { number: Int, is_real: Bool, p_value: F64 }

data Tally {
  real_effects: Int = 0,
  true_alarms: Int = 0,
  false_alarms: Int = 0,
  granted: F64 = 0.0,
}

// Runs 300 tests, in batches that are all pending at once. Each batch is reported from the smallest
// p-value up, as a hopeful user might. With outages, half of each batch is cancelled unseen.
fn run(
  take series: Series,
  edit rng: random.Rng,
  real_share: F64,
  batch_size: Int,
  has_outages: Bool,
) -> Tally {
  var tally = Tally {}
  for _ in 0..300 / batch_size {
    var batch = List<Trial>(), missed = List<Int>()
    for _ in 0..batch_size {
      number = series.ask().test
      if has_outages and rng.below(2) == 0 {
        missed.push(number)
        continue
      }

      is_real = rng.float() < real_share
      batch.push(Trial { number, is_real, p_value: rng.float().powi(if is_real { 20 } else { 1 }) })
      if is_real { tally.real_effects += 1 }
    }

    for number in missed { _ = series.cancel(number) }
    for trial in batch.sorted_by(trial => trial.p_value) {
      if series.report(trial.number, trial.p_value).verdict == :no_discovery { continue }
      if trial.is_real { tally.true_alarms += 1 } else { tally.false_alarms += 1 }
    }
  }

  Tally { ..tally, granted: series.granted() }
}

test "on average at most alpha of the discoveries are false, and most real effects are found" {
  series = each(Series.lord(alpha: 0.1), Series.saffron(alpha: 0.1))
  real_share = each(0.0, 0.1, 0.5)
  batch_size = each(1, 20)
  has_outages = each(false, true)

  var rng = random.new(2027)
  tallies = List.filled_by(300, _ => run(series, edit rng, real_share, batch_size, has_outages))
  var false_shares = 0.0
  for tally in tallies {
    false_shares += F64(tally.false_alarms) / F64(max(tally.false_alarms + tally.true_alarms, 1))
  }

  expect false_shares / F64(tallies.size) <= 0.1
  expect 2 * tallies.sum(tally => tally.true_alarms) >= tallies.sum(tally => tally.real_effects)
}

test "with a floor, false alarms average at most alpha for each discovery, plus the grants" {
  series = each(Series.lord(alpha: 0.1, floor: 0.01), Series.saffron(alpha: 0.1, floor: 0.01))
  real_share = each(0.0, 0.1, 0.5)
  batch_size = each(1, 20)
  has_outages = each(false, true)

  var rng = random.new(2027), false_alarms = 0.0, earned = 0.0, granted = 0.0
  for _ in 0..300 {
    tally = run(series, edit rng, real_share, batch_size, has_outages)
    false_alarms += F64(tally.false_alarms)
    earned += 0.1 * F64(max(tally.false_alarms + tally.true_alarms, 1))
    granted += tally.granted
  }

  expect false_alarms <= earned + granted

  // With nothing to find, alpha alone is no bound.
  if real_share == 0.0 { expect false_alarms > earned }
}

fn in_thousandths(drawn: u8) -> F64 { F64(drawn) / 1000.0 }

// The papers' bound on the false discovery rate assumes this of a rule. Each report draws two
// p-values, and the lucky series gets the smaller.
test "smaller p-values never lead to a lower threshold" (
  uses_lord: Bool,
  steps: List<Step<(u8, u8), u8>>,
) {
  var lucky = if uses_lord { Series.lord(0.5) } else { Series.saffron(0.5) }, unlucky = copy lucky
  for step in steps {
    better = step.play(edit lucky, ((a, b)) => in_255ths(min(a, b)), in_thousandths)
    worse = step.play(edit unlucky, ((a, b)) => in_255ths(max(a, b)), in_thousandths)
    if better is some(:asked(higher)) {
      expect worse is some(:asked(lower)) and higher.threshold >= lower.threshold
    }
  }
}
