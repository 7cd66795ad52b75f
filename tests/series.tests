import fdr { Series }
import ./helpers/samples { after_burst, run_tests }

test "a test spends its threshold, and a discovery refills the allowance" {
  var series = Series.lord(alpha: 0.1)
  expect series.allowance() == 0.05

  first = series.ask()
  expect first.test == 1 and first.threshold.to_fixed(6) == "0.014286"
  expect series.allowance().to_fixed(6) == "0.035714"

  // The first discovery pays off the starting allowance, so only later ones add all of alpha.
  expect series.report(1, 0.001).verdict == :discovery
  expect series.allowance().to_fixed(6) == "0.085714"

  second = series.ask()
  before = series.allowance_units()
  expect series.report(second.test, 0.0).verdict == :discovery
  expect series.allowance_units() == before + 100_000_000_000_000
  expect series.test_count == 2 and series.discovery_count() == 2
}

test "a starting allowance of all of alpha leaves the first discovery nothing to earn" {
  var series = Series.lord(starting_allowance: 0.05)
  expect series.ask().threshold == 0.01428571428572 and series.allowance() == 0.03571428571428
  expect series.report(1, 0.001).verdict == :discovery and series.allowance() == 0.03571428571428

  expect series.ask().threshold == 0.007834101382496
  expect series.report(2, 0.001).verdict == :discovery and series.allowance() == 0.077880184331784
}

test "a p-value that equals the threshold is a discovery, and the next float up isn't" {
  var series = Series.lord()
  a = series.ask()
  b = series.ask()
  expect series.report(b.test, F64.from_bits(b.threshold.bits() + 1)).verdict == :no_discovery
  expect series.report(a.test, a.threshold).verdict == :discovery
}

test "a pending test keeps its threshold while others make discoveries" {
  var series = Series.lord()
  slow = series.ask()
  _ = run_tests(edit series, 20, 0.0)
  expect series.ask().threshold > 0.02 > slow.threshold
  expect series.threshold(slow.test) == slow.threshold and series.verdict(slow.test) is none

  outcome = series.report(slow.test, 0.02)
  expect outcome.verdict == :no_discovery and outcome.threshold == slow.threshold
  expect series.threshold(slow.test) is none
}

test "pending tests are listed oldest first" {
  var series = Series.lord()
  for _ in 0..4 { _ = series.ask() }
  _ = series.report(1, 0.5)
  expect series.pending_tests() == [2, 3, 4]
}

test "a second report is refused, with the verdict that stands" {
  var series = Series.lord()
  _ = series.report(series.ask().test, 0.9)
  _ = series.report(series.ask().test, 0.0)
  allowance = series.allowance_units()

  p_value = each(0.0, 0.9, -1.0)
  expect series.report(1, p_value) fails :already_decided(:no_discovery)
  expect series.report(2, p_value) fails :already_decided(:discovery)
  expect series.verdict(1) == :no_discovery and series.verdict(2) == :discovery
  expect series.allowance_units() == allowance
}

test "a result can't be reported before its threshold is set" {
  var series = Series.lord()
  _ = series.ask()
  unknown = each(Int.min_value(), 0, 2, Int.max_value())
  expect series.report(unknown, 0.0) fails :unknown_test
  expect series.verdict(unknown) is none and series.threshold(unknown) is none
}

test "a bad p-value leaves the test pending" {
  var series = Series.lord()
  _ = series.ask()
  expect series.report(1, each(-1e-300, 1.001, F64.infinity(), 0.0 / 0.0)) fails :not_a_p_value
  expect series.report(1, 1e-300).verdict == :discovery
}

test "a report with a bad p-value and an unknown test is refused for its p-value" {
  var series = Series.lord()
  expect series.report(7, 2.0) fails :not_a_p_value
  expect series.report(7, 0.5) fails :unknown_test
}

test "a burst of discoveries doesn't lift LORD's threshold above alpha" {
  var series = after_burst(Series.lord(), 1000)
  expect series.ask().threshold == 0.05
}

test "SAFFRON holds a pending test's stake, and returns it only for a p-value up to lambda" {
  var series = Series.saffron(lambda: 0.25)
  full = series.allowance_units()
  first = series.ask()
  held = series.allowance_units()
  expect (0.025 - series.allowance() - first.threshold / 0.75).abs() < 1e-14

  expect series.report(first.test, 0.25).verdict == :no_discovery
  expect series.allowance_units() == full

  second = series.ask()
  expect second.threshold == first.threshold
  _ = series.report(second.test, 0.250001)
  expect series.allowance_units() == held
}

test "SAFFRON's threshold stops at lambda" {
  var series = Series.saffron(lambda: 0.3)
  _ = run_tests(edit series, 100, 0.0)
  expect series.ask().threshold == 0.3
}

test "lambda is SAFFRON's cap and its cutoff for a refund even when it's below alpha" {
  var series = Series.saffron(lambda: 0.01)
  expect series.set_floor(0.02) fails :floor
  expect series.ask().threshold == 0.007071428571435
  _ = series.report(1, 0.001)
  expect series.allowance() == 0.05

  expect series.ask().threshold == 0.01
  expect series.report(2, 0.02).verdict == :no_discovery and series.allowance() == 0.03571428571428
}

test "a test that's left pending costs what one that finds nothing does" {
  var waiting = each(Series.lord(), Series.saffron()), finished = copy waiting
  for _ in 0..50 {
    ticket = finished.ask()
    _ = finished.report(ticket.test, 1.0)
    expect waiting.ask().threshold == ticket.threshold
    expect waiting.allowance_units() == finished.allowance_units()
  }
}

test "a long run of nothing brings a warning, and a discovery lifts it" {
  var series = each(Series.lord(), Series.saffron())
  for _ in 0..400 {
    ticket = series.ask()
    var ahead = copy series
    is_low = series.allowance() <= 0.025 / 20.0 or ahead.ask().threshold <= 0.000001
    expect (ticket.warning is not none) == is_low
    expect (series.report(ticket.test, 0.9).warning is none) == (ticket.warning is none)
  }

  last = series.ask()
  expect last.warning is some(warning) and warning.allowance == series.allowance()
  expect series.report(last.test, 0.0).warning is none and series.warning() is none
}

test "the warning starts at warn_at, and says how much is left and how many tests are pending" {
  expect Series.lord(warn_at: 0.024999999999999).warning() is none
  expect Series.lord(warn_at: 0.025).warning() is not none

  var series = Series.saffron(warn_at: 0.02)
  expect series.ask().warning is some(warning)
    and "{warning}"
      == "the allowance is nearly exhausted: 0.017857142857136 is left, with 1 test pending"
        + ", and the next threshold is 0.001958525345626"
}

test "an exhausted allowance stays at zero, and gives thresholds of zero" {
  var series = each(Series.lord(0.05, 1e-13, 0.0), Series.saffron(0.05, 1e-13, 0.0))
  for _ in 0..100 { _ = series.ask() }
  ticket = series.ask()
  expect ticket.threshold == 0.0 and ticket.warning is not none and series.allowance_units() == 0
  expect series.report(ticket.test, 1e-300).verdict == :no_discovery

  // A test that was paid for earlier can still bring the series back.
  expect series.report(1, 1e-300).verdict == :discovery
  expect series.ask().threshold > 0.001
}

test "a p-value of 0, of either sign, is a discovery at a threshold of 0" {
  var series = Series.lord(starting_allowance: 1e-15)
  expect series.ask().threshold == 1e-15
  expect series.ask().threshold == 0.0
  expect series.report(2, each(0.0, -0.0)).verdict == :discovery
  expect series.allowance() == 0.049999999999999 and series.ask().threshold == 0.01428571428572
}

test "settings are checked" {
  bad = each(0.0, 1e-16, 1.0, -0.05, 5.0, 0.0 / 0.0)
  expect Series.lord(alpha: bad) fails :alpha
  expect Series.saffron(alpha: bad) fails :alpha
  expect Series.saffron(lambda: bad) fails :lambda
  expect Series.lord(starting_allowance: bad) fails :starting_allowance
  expect Series.lord(starting_allowance: 0.051) fails :starting_allowance
  expect Series.lord(starting_allowance: 0.05).allowance() == 0.05
  expect Series.lord(warn_at: each(-0.1, 1.1, 0.0 / 0.0)) fails :warn_at
  expect Series.lord(alpha: 1e-15).allowance_units() == 1
}

test "of several bad settings, the same one is always named" {
  expect Series.saffron(alpha: 0.0, lambda: 0.0) fails :lambda
  expect Series.lord(warn_at: 2.0, warn_threshold: 2.0, floor: 2.0) fails :warn_at
  expect Series.lord(warn_threshold: 2.0, floor: 2.0) fails :warn_threshold
}

test "settings are rounded to the nearest unit before they're checked" {
  expect Series.lord(starting_allowance: each(1.51e-15, 2.49e-15)).allowance_units() == 2
  expect Series.lord(starting_allowance: 0.51e-15).allowance_units() == 1
  expect Series.lord(starting_allowance: 0.49e-15) fails :starting_allowance
  expect Series.lord(alpha: 0.9999999999999996) fails :alpha
  expect Series.saffron(lambda: 0.9999999999999996) fails :lambda
}

test "even with the loosest settings, an abandoned test is no discovery and gets no refund" {
  loosest = 0.999999999999999
  new = each(Series.lord(loosest, loosest), Series.saffron(loosest, loosest, lambda: loosest))
  var series = after_burst(new, 1000)

  ticket = series.ask()
  held = series.allowance_units()
  expect series.report(ticket.test, 1.0).verdict == :no_discovery
  expect series.allowance_units() == held
}

test "a refused setting is named in its message" {
  bad = each(fdr.BadSetting.all)
  expect "{bad}".starts_with("{bad.name} must be ")
}

test "a refused report says why" {
  (refusal, message) = each(
    (fdr.BadReport.unknown_test, "no test has been given that number"),
    (fdr.BadReport.not_a_p_value, "a p-value must be from 0 to 1"),
    (fdr.BadReport.already_decided(:discovery), "the test already has its verdict: discovery"),
  )

  expect "{refusal}" == message
}
