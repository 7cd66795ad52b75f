import fdr { Series, Ticket }
import ./helpers/formats { Format }
import ./helpers/samples { after_burst, run_tests }
import ./helpers/steps { Step, in_255ths, in_ten_thousandths }

// Runs tests that find nothing, until an `ask` warns. That test is reported too.
fn run_until_warned(edit series: Series) -> Ticket {
  for _ in 0..20_000 {
    ticket = series.ask()
    outcome = series.report(ticket.test, 0.9)
    expect (outcome.warning is none) == (ticket.warning is none)
    if ticket.warning is not none { return ticket }
  }

  panic("no warning came")
}

test "after many discoveries, a tiny next threshold brings a warning, and a discovery lifts it" {
  (new, first_warned, next, left) = each(
    (Series.lord(), 18_661, 0.000000999984715, "0.0365"),
    (Series.saffron(), 11_567, 0.000000999914111, "0.0465"),
  )

  var series = copy new
  for _ in 0..110 { expect series.report(series.ask().test, 0.0).warning is none }
  ticket = run_until_warned(edit series)
  expect ticket.test == first_warned
  expect ticket.warning is some(warning)
    and warning.next_threshold == next
    and warning.allowance.to_fixed(4) == left

  expect series.ask().threshold == next
  expect series.report(first_warned + 1, 0.0).warning is none
}

test "with no discoveries, the first warning comes from whichever setting is reached first" {
  var lord = Series.lord()
  var saffron = Series.saffron()
  var as_before = Series.saffron(warn_threshold: 0.0)
  expect run_until_warned(edit lord).test == 326
  expect run_until_warned(edit as_before).test == 326

  ticket = run_until_warned(edit saffron)
  expect ticket.test == 321 and ticket.warning?.next_threshold == 0.000000996073137
}

test "the warning starts at warn_threshold, which is rounded to the nearest unit and saved" {
  (setting, is_warned) = each(
    (0.007142857142864, true),
    (0.0071428571428636, true),
    (0.0071428571428634, false),
    (0.007142857142863, false),
  )

  series = Series.lord(warn_threshold: setting)
  expect (series.warning() is not none) == is_warned
  restored = each(Format.all).restart(series)
  expect restored == series and restored.warning() == series.warning()
}

test "a warning's text gives a tiny threshold with an exponent" {
  var series = Series.lord()
  _ = run_tests(edit series, 1000, 0.9)
  expect series.warning() is some(warning)
    and "{warning}"
      == "the allowance is nearly exhausted: 0.000715716860461 is left, with 0 tests pending"
        + ", and the next threshold is 3.62244696e-7"
}

test "warn_threshold has to be from 0 to 1" {
  bad = each(-0.1, 1.1, 0.0 / 0.0)
  expect Series.lord(warn_threshold: bad) fails :warn_threshold
  expect Series.saffron(warn_threshold: bad) fails :warn_threshold
  expect Series.saffron(warn_threshold: 1.0).warning() is not none
}

test "the default warn_threshold is rounded down" {
  expect Series.lord(alpha: 99_999e-15) == Series.lord(alpha: 99_999e-15, warn_threshold: 1e-15)
}

test "SAFFRON's settings keep their positions" {
  expect Series.saffron(0.1, 0.02, 0.001, 0.3) == Series.saffron(0.1, 0.02, 0.001, lambda: 0.3)
}

test "the next threshold is given even when there's no warning" {
  series = Series.lord()
  expect series.warning() is none and series.next_threshold() == 0.007142857142864
}

test "the next threshold stops at the cap" {
  series = after_burst(Series.lord(warn_threshold: 0.05), 1000)
  expect series.warning()?.next_threshold == 0.05
}

fn threshold_if_asked(take series: Series) -> F64 { series.ask().threshold }

test "a warning comes exactly when the allowance or what an ask would give is low, and says both" (
  uses_lord: Bool,
  allowance_limit: u8,
  threshold_limit: u8,
  steps: List<Step<u8, u8>>,
) {
  warn_at = F64(allowance_limit) / 1000.0
  warn_threshold = in_ten_thousandths(threshold_limit)
  var series = if uses_lord {
    Series.lord(warn_at: warn_at, warn_threshold: warn_threshold)
  } else {
    Series.saffron(warn_at: warn_at, warn_threshold: warn_threshold)
  }

  for step in steps {
    // Floors are kept low, since one above warn_threshold ends the warning about a tiny threshold.
    // A step that has no warning to return is followed by an ask.
    warning = match step.play(edit series, in_255ths, drawn => F64(drawn) / 100_000.0) {
      some(:asked(ticket)) => ticket.warning
      some(:decided(outcome)) => outcome.warning
      some(:floor_set) | none => series.ask().warning
    }

    next = threshold_if_asked(series)
    expect series.next_threshold() == next
    expect warning == series.warning()
    expect (warning is not none) == (series.allowance() <= warn_at or next <= warn_threshold)
    if warning is some(given) {
      expect given.next_threshold == next and given.allowance == series.allowance()
    }
  }
}
