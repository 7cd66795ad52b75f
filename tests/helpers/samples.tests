// Series for tests to start from, and ways to run one forward.
import fdr { Series, Ticket }

// Asks for each test, and reports it at once with this p-value.
pub fn run_tests(edit series: Series, count: Size, p_value: F64) -> List<Ticket> {
  List.filled_by(count, _ => {
    ticket = series.ask()
    expect ticket.threshold >= series.floor()
    expect series.report(ticket.test, p_value).on_floor == ticket.on_floor
    ticket
  })
}

// The series after one test for each of these p-values.
pub fn after(take series: Series, p_values: [F64]) -> Series {
  for p_value in p_values { _ = run_tests(edit series, 1, p_value) }
  series
}

// The series after this many tests were all asked for, and then all made discoveries. The next
// test's stake is then large enough to reach the cap.
pub fn after_burst(take series: Series, count: Size) -> Series {
  for ticket in List.filled_by(count, _ => series.ask()) { _ = series.report(ticket.test, 0.0) }
  series
}

// Test 1 is a discovery, test 2 found nothing and test 3 is pending.
pub fn busy_series(warn_threshold: F64? = none) -> Series {
  var series = Series.saffron(warn_threshold: warn_threshold)
  for _ in 0..3 { _ = series.ask() }
  _ = series.report(1, 0.001)
  _ = series.report(2, 0.9)
  series
}

// In each of these, test 1 is a discovery and test 2 is pending.
pub fn both_rules() -> List<Series> {
  var all: List<Series> = [after(Series.lord(), [0.001]), after(Series.saffron(), [0.001])]
  for edit series in all { _ = series.ask() }
  all
}

// Test 1 found nothing and test 2 is pending. Both are on the floor.
pub fn granted_series() -> Series {
  var series = Series.saffron(floor: 0.01)
  _ = series.report(series.ask().test, 0.9)
  _ = series.ask()
  series
}

// Three tests are pending, and the second was asked for under a floor of 0.02.
pub fn floor_raised_and_lowered() -> Series {
  var series = Series.lord()
  expect series.ask().threshold == 0.007142857142864
  series.set_floor(0.02)
  expect series.ask().threshold == 0.02
  series.set_floor(0.0)
  expect series.ask().threshold == 0.002266047389244
  series
}

pub type Percent = Int where 1 <= it <= 99

pub fn fraction(percent: Percent) -> F64 { F64(percent) / 100.0 }

// Each of these tests is asked for, and then reported with that p-value or left pending.
pub table Trial | p_value: F64? {
  discovery     | 0.0
  candidate     | 0.2
  noise         | 1.0
  pending       | none
}

pub type Trials = List<Trial> where it.size <= 12

// Any series with a short past, for a test to draw.
pub data History {
  alpha: Percent,
  lambda: Percent?,
  warn_at: Percent,
  warn_threshold: Percent?,
  trials: Trials,
  floor_share: Percent?,  // Of the cap.
}

pub fn History.series(self) -> Series {
  alpha = fraction(@alpha)
  warn_at = fraction(@warn_at)
  warn_threshold = @warn_threshold.map(percent => fraction(percent))
  var series = match @lambda {
    some(lambda) => Series.saffron(alpha, none, warn_at, fraction(lambda), warn_threshold)
    none => Series.lord(alpha, none, warn_at, warn_threshold)
  }

  series.set_floor(F64((@floor_share else 0) * (@lambda else @alpha)) / 10_000.0)
  for trial in @trials {
    number = series.ask().test
    if trial.p_value is some(p_value) { _ = series.report(number, p_value) }
  }

  series
}
