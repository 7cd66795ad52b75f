import fdr { Outcome, Series, Warning }
import json
import random
import ./helpers/formats { Format }
import ./helpers/samples { after_burst }

test "a cancelled test is no discovery, costs nothing and keeps its number" {
  (new, threshold) = each((Series.lord(), 0.007142857142864), (Series.saffron(), 0.003571428571432))
  var series = copy new
  expect series.ask().threshold == threshold
  expect series.cancel(1)
    == Outcome { verdict: :no_discovery, threshold, warning: none, on_floor: false }

  expect series.allowance() == 0.025 and series.pending_tests() == [] and series.test_count == 1
  expect series.verdict(1) == :no_discovery and series.discovery_count() == 0
  next = series.ask()
  expect next.test == 2 and next.threshold == threshold
}

// Test 1 is a discovery, and the data for tests 2 to 13 never arrives.
fn after_outage() -> Series {
  var series = Series.lord()
  _ = series.report(series.ask().test, 0.001)
  for _ in 2..=13 { _ = series.ask() }
  expect series.allowance() == 0.012483177349585
  series
}

test "an outage costs nothing once its tests are cancelled, in any order" (seed: u64) {
  var series = after_outage(), missed = series.pending_tests(), rng = random.new(seed)
  rng.shuffle(edit missed)
  for number in missed { _ = series.cancel(number) }
  expect series.allowance() == 0.042857142857136 and series.next_threshold() == 0.011059907834109
}

test "an outage still costs its full price if its tests are abandoned" {
  var series = after_outage()
  for number in 2..=13 { _ = series.report(number, 1.0) }
  expect series.allowance() == 0.012483177349585 and series.next_threshold() == 0.000454229867508
}

// Test 1 is cancelled, test 2 finds nothing, test 3 is a discovery and test 4 is left pending. The
// series is restarted before or after the cancel if it's given a format for that.
fn cancel_first_of_three(before: Format?, after: Format?) -> Series {
  var series = Series.lord()
  for _ in 0..3 { _ = series.ask() }
  if before is some(format) { series = format.restart(series) }
  _ = series.cancel(1)
  if after is some(format) { series = format.restart(series) }

  expect series.allowance() == 0.018816901919503
  expect series.ask().threshold == 0.004632874823487
  expect series.report(2, 0.005).verdict == :no_discovery
  expect series.report(3, 0.002).verdict == :discovery
  series
}

test "other pending tests keep their thresholds, even across a save before or after the cancel" {
  series = cancel_first_of_three(each(none, :json, :bytes), each(none, :json, :bytes))
  expect series.allowance() == 0.039184027096016
}

test "an unknown or decided test is refused as its report would be, and nothing changes" {
  var series = cancel_first_of_three(none, none)
  before = series
  expect series.cancel(each(Int.min_value(), 0, 5, Int.max_value())) fails :unknown_test
  expect series.cancel(each(1, 2)) fails :already_decided(:no_discovery)
  expect series.report(1, 0.0) fails :already_decided(:no_discovery)
  expect series.cancel(3) fails :already_decided(:discovery)
  expect series == before
}

test "the warning is as things stand after the cancel" {
  var series = Series.lord(warn_at: 0.02)
  for _ in 0..2 { _ = series.ask() }
  expect series.cancel(2).warning
    == Warning { allowance: 0.017857142857136, pending_count: 1, next_threshold: 0.003917050691253 }
  expect series.cancel(1).warning is none
}

test "a capped test gets back what it staked beyond its price" {
  var series = after_burst(Series.lord(), 10)
  expect series.allowance() == 0.481921187016654
  expect series.ask().threshold == 0.05 and series.allowance() == 0.345911179015236
  expect series.cancel(11).threshold == 0.05 and series.allowance() == 0.481921187016654
}

test "a test on the floor gets back just its stake, and its grant is taken back" {
  (new, granted) = each(
    (Series.lord(floor: 0.01), 0.002857142857136),
    (Series.saffron(floor: 0.01), 0.012857142857136),
  )

  var series = copy new
  expect series.ask().on_floor and series.granted() == granted

  // The grant is the one that it was given, whatever the floor is now.
  series.set_floor(each(0.0, 0.01, 0.05))
  expect series.cancel(1)
    == Outcome { verdict: :no_discovery, threshold: 0.01, warning: none, on_floor: true }
  expect series.allowance() == 0.025 and series.granted_units() == 0
}

test "asking and cancelling on the floor can't refill an empty allowance" {
  var series = Series.lord(starting_allowance: 1e-15, floor: 0.05)
  _ = series.report(series.ask().test, 0.9)
  for _ in 0..100 { _ = series.cancel(series.ask().test) }
  expect series.allowance_units() == 0 and series.granted() == 0.049999999999999
}

test "cancelled tests leave nothing in a save but their count" {
  var series = each(Series.lord(), Series.saffron(floor: 0.01))
  size = json.encode(series).size
  for _ in 0..1000 { _ = series.ask() }
  for number in 1..=1000 { _ = series.cancel(number) }
  expect json.encode(series).size == size + "1000".size - "0".size
}
