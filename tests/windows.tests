// Tests on rolling windows, which share data with their neighbours.
import fdr { Series }
import random

data Trial { is_real: Bool, p_value: F64 }

// Each test's score is the noise of the last `window` hours, scaled to a deviation of 1. A real
// test has 3 more.
fn rolling_trials(edit rng: random.Rng, window: Size, real_share: F64) -> List<Trial> {
  noise = List.filled_by(1000 + window - 1, _ => rng.normal())
  List.filled_by(1000, hour => {
    is_real = rng.chance(real_share)
    score =
      noise[hour..hour + window].sum() / F64(window).sqrt() + (if is_real { 3.0 } else { 0.0 })
    Trial { is_real, p_value: (score / 2.0.sqrt()).erfc() / 2.0 }
  })
}

// Reports test i just after asking for test i + hold, and the last ones at the end. Returns the
// share of the discoveries that were false.
fn false_share(take series: Series, trials: [Trial], hold: Size) -> F64 {
  var alarms = List<Bool>(), false_alarms = 0
  for hour in 0..trials.size + hold {
    if trials.get(hour) is some(trial) { alarms.push(trial.p_value <= series.ask().threshold) }
    due = hour - hold
    if due < 0 { continue }

    // The alarm that was raised at once is always the verdict.
    is_discovery = series.report(due + 1, trials[due].p_value).verdict == :discovery
    expect is_discovery == alarms[due]
    if is_discovery and not trials[due].is_real { false_alarms += 1 }
  }

  F64(false_alarms) / F64(max(series.discovery_count(), 1))
}

fn average_false_share(series: Series, window: Size, real_share: F64, hold: Size) -> F64 {
  var rng = random.new(2027), total = 0.0
  for _ in 0..400 {
    total += false_share(series, rolling_trials(edit rng, window, real_share), hold)
  }

  total / 400.0
}

test "holding each report until its overlapping tests are asked for keeps false alarms under alpha" {
  series = each(Series.lord(), Series.saffron())
  (window, real_share) = each((24, 0.1), (24, 0.0), (24, 0.5), (4, 0.1), (168, 0.1))
  expect average_false_share(series, window, real_share, hold: window - 1) < 0.05
}

test "reporting overlapping tests at once gives more than twice alpha" {
  expect average_false_share(each(Series.lord(), Series.saffron()), 24, 0.1, hold: 0) > 0.1
}
