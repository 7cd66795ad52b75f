// P-values that were rounded, or that come from a count of permutations.
import fdr { Series }
import random
import ./helpers/samples { after }

test "below a p-value's least value, a threshold is met only by a p-value of 0" {
  var series = after(Series.lord(), [1.0; 10])
  ticket = series.ask()
  expect ticket.test == 11 and ticket.threshold == 0.000295722287129
  p_value = each(0.0004, 0.001, 1.0 / 1001.0, 0.0)
  expect (series.report(11, p_value).verdict == :discovery) == (p_value == 0.0)
}

test "a floor a little above the least p-value lets it be a discovery" {
  (floor, least) = each((0.001, 1.0 / 1001.0), (0.000334, 1.0 / 3000.0))
  var series = after(Series.lord(floor: floor), [1.0; 10])
  ticket = series.ask()
  expect ticket.test == 11 and ticket.threshold == floor
  expect series.report(11, least).verdict == :discovery
}

// A floor is rounded to whole units, so it can end up just below the number that was given.
test "a floor of exactly the least p-value may not be enough" {
  var series = after(Series.lord(floor: 1.0 / 3000.0), [1.0; 10])
  expect series.report(series.ask().test, 1.0 / 3000.0).verdict == :no_discovery
}

// The last two are for k of 1,000 permutations.
type Reported = in_full | rounded | rounded_up | k_over_n | one_more_of_each

fn Reported.noise(self, edit rng: random.Rng) -> F64 {
  match self {
    :in_full => rng.float()
    :rounded => (rng.float() * 1000.0).round() / 1000.0
    :rounded_up => (rng.float() * 1000.0).ceil() / 1000.0
    :k_over_n => F64(rng.below(1001)) / 1000.0
    :one_more_of_each => F64(rng.below(1001) + 1) / 1001.0
  }
}

// The average over 100 years of hourly tests on noise.
fn false_alarms_a_year(new: Series, reported: Reported) -> F64 {
  var rng = random.new(2027), total = 0
  for _ in 0..100 {
    var series = copy new
    for _ in 0..365 * 24 {
      _ = series.report(series.ask().test, reported.noise(edit rng))
    }

    total += series.discovery_count()
  }

  F64(total) / 100.0
}

test "noise seldom raises an alarm if its p-values are reported as README.md says" {
  series = each(Series.lord(), Series.saffron())
  expect false_alarms_a_year(series, each(:in_full, :rounded_up, :one_more_of_each)) < 0.1
}

test "noise raises several alarms a year if its p-values can come out as 0" {
  expect false_alarms_a_year(each(Series.lord(), Series.saffron()), each(:rounded, :k_over_n)) > 4.0
}
