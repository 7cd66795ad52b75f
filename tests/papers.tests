// Compares the package with the published formulas, which are written out here in floats and
// revisit the whole history for each test. They're from Zrnic, Ramdas and Jordan, "Asynchronous
// Online Testing of Multiple Hypotheses" (2021). The floor isn't theirs, and just lifts a
// threshold. Nor is cancelling, which both rules count as SAFFRON does a refund.
import fdr { Series, Verdict }
import random
import ./helpers/samples { Percent, fraction }
import ./helpers/steps { pick_from }

// The package rounds each of 16 pots to whole units of 1e-15, at each deposit and each test.
const rounding = 1e-13

// The spending sequence that README.md gives.
fn gamma(n: Int) -> F64 {
  var total = 0.0
  for k in 0..16 {
    rate = 0.5 * 0.25.powi(k)
    total += 0.5.powi(min(k + 1, 15)) * rate * (1.0 - rate).powi(n - 1)
  }

  total
}

data Record { threshold: F64, p_value: F64? = none, is_cancelled: Bool = false }

data History {
  alpha: F64,
  starting_allowance: F64,
  floor: F64 = 0.0,
  cancels: Bool = false,  // Whether the user cancels tests, in place of abandoning them.
  tests: List<Record> = [],

  // For each discovery, how many tests had been started when it was reported.
  discovered_at: List<Int> = [],
}

// Adds up what each deposit gives the next test. `age` counts tests from a given position.
fn History.spread(self, age: fn(Int) -> Int) -> F64 {
  var total = @starting_allowance * gamma(age(0) + 1)
  for order, at in @discovered_at {
    reward = if order == 0 { @alpha - @starting_allowance } else { @alpha }
    total += reward * gamma(age(at) + 1)
  }

  total
}

// LORD's clock skips each test that was cancelled.
fn History.lord_threshold(self) -> F64 {
  spread = @spread(from => @tests[from..].count(record => not record.is_cancelled))
  max(min(spread, @alpha), @floor)
}

// SAFFRON's clock also skips each test that's known to be a candidate.
fn History.saffron_threshold(self, lambda: F64) -> F64 {
  spread = @spread(from => {
    @tests[from..].count(record => not record.is_cancelled and (record.p_value else 1.0) > lambda)
  })

  max(min((1.0 - lambda) * spread, lambda), @floor)
}

// The estimate of false alarms that SAFFRON has to keep within alpha for each discovery.
fn History.saffron_risk(self, lambda: F64) -> F64 {
  var total = 0.0
  for record in @tests {
    if record.is_cancelled { continue }
    if (record.p_value else 1.0) > lambda { total += record.threshold / (1.0 - lambda) }
  }

  total
}

fn History.pending(self) -> List<Int> {
  var numbers = List<Int>()
  for at, record in @tests {
    if record.p_value is none { numbers.push(at + 1) }
  }

  numbers
}

fn History.verdict(self, number: Int) -> Verdict? {
  record = try @tests.get(number - 1)
  if (try record.p_value) <= record.threshold { :discovery } else { :no_discovery }
}

fn History.record(edit self, number: Int, p_value: F64) {
  @tests[number - 1].p_value = p_value
  if @verdict(number) == :discovery { @discovered_at.push(@tests.size) }
}

table Result | p_value: F64 {
  certain    | 0.0
  strong     | 0.0005
  borderline | 0.01
  weak       | 0.2
  middling   | 0.5
  noise      | 0.8
  abandoned  | 1.0
}

// The shared Step won't do here. The formulas have one floor throughout, most are for runs with no
// cancels, and some hold only if tests don't overlap, which takes `run`: an ask that's reported at
// once.
type Turn = ask | report(u8, Result) | run(Result)

// Takes a series through the turns. It checks each verdict, and hands each threshold to `check`
// with the history that came before it.
fn replay(take series: Series, take history: History, turns: [Turn], check: fn(History, F64)) {
  for turn in turns {
    if turn is :ask | :run(_) {
      threshold = series.ask().threshold
      check(history, threshold)
      history.tests.push(Record { threshold })
    }

    (number, result) = match turn {
      :ask => continue
      :report(pick, result) => (pick_from(history.pending(), pick) else continue, result)
      :run(result) => (history.tests.size, result)
    }

    history.record(number, result.p_value)
    is_cancelled = history.cancels and result == :abandoned
    history.tests[number - 1].is_cancelled = is_cancelled
    outcome = if is_cancelled {
      series.cancel(number)
    } else {
      series.report(number, result.p_value)
    }

    expect outcome.verdict == history.verdict(number)
    expect series.pending_tests() == history.pending()
    for earlier in 0..=history.tests.size + 1 {
      expect series.verdict(earlier) == history.verdict(earlier)
    }
  }
}

fn new_history(alpha: Percent, advance: Percent) -> History {
  History { alpha: fraction(alpha), starting_allowance: fraction(alpha) * fraction(advance) }
}

// A thousand tests, with several pending at a time and a long stretch with no discoveries.
fn long_run() -> List<Turn> {
  var rng = random.new(1), turns = List<Turn>()
  for n in 0..1000 {
    turns.push(:ask)
    result: Result = if 300 < n < 800 { :noise } else { Result.all[rng.below(Result.all.size)] }
    if n >= 5 { turns.push(:report(u8(rng.below(256)), result)) }
  }

  turns
}

fn expect_lord(history: History, turns: [Turn]) {
  series = Series.lord(history.alpha, history.starting_allowance, floor: history.floor)
  replay(series, history, turns, (past, threshold) => {
    expect (threshold - past.lord_threshold()).abs() < rounding
  })
}

test "LORD follows its formula" (alpha: Percent, advance: Percent, turns: List<Turn>) {
  expect_lord(new_history(alpha, advance), turns)
}

test "LORD follows its formula over a long run" { expect_lord(new_history(5, 50), long_run()) }

test "with a floor, LORD gives its formula or the floor" (floor: Percent, turns: List<Turn>) {
  expect_lord(History { ..new_history(10, 50), floor: fraction(floor) / 10.0 }, turns)
}

test "with a floor, SAFFRON gives its formula or the floor" (
  floor: Percent,
  results: List<Result>,
) {
  history = History { ..new_history(10, 50), floor: fraction(floor) / 10.0 }
  series = Series.saffron(history.alpha, floor: history.floor)
  replay(series, history, results.map(result => Turn.run(result)), (past, threshold) => {
    expect (threshold - past.saffron_threshold(0.5)).abs() < rounding
  })
}

test "SAFFRON follows its formula when tests don't overlap" (
  alpha: Percent,
  advance: Percent,
  cutoff: Percent,
  results: List<Result>,
) {
  history = new_history(alpha, advance)
  lambda = fraction(cutoff)
  series = Series.saffron(history.alpha, history.starting_allowance, lambda: lambda)
  replay(series, history, results.map(result => Turn.run(result)), (past, threshold) => {
    expect (threshold - past.saffron_threshold(lambda)).abs() < rounding
  })
}

// A late refund returns the whole stake, where the formula returns only the latest test's share. So
// a threshold lies between the formula's and the most that the paper's bound allows.
fn expect_saffron(history: History, lambda: F64, turns: [Turn]) {
  series = Series.saffron(history.alpha, history.starting_allowance, lambda: lambda)
  replay(series, history, turns, (past, threshold) => {
    expect threshold > past.saffron_threshold(lambda) - rounding
    risk = past.saffron_risk(lambda) + threshold / (1.0 - lambda)
    expect risk <= past.alpha * F64(max(past.discovered_at.size, 1))
  })
}

test "with overlapping tests, SAFFRON gives at least its formula and keeps its bound" (
  alpha: Percent,
  advance: Percent,
  cutoff: Percent,
  turns: List<Turn>,
) {
  expect_saffron(new_history(alpha, advance), fraction(cutoff), turns)
}

test "SAFFRON gives at least its formula and keeps its bound over a long run" {
  expect_saffron(new_history(5, 50), 0.5, long_run())
}

test "when tests don't overlap, both rules follow their formulas past cancelled tests" (
  alpha: Percent,
  advance: Percent,
  results: List<Result>,
) {
  history = History { ..new_history(alpha, advance), cancels: true }
  turns = results.map(result => Turn.run(result))
  expect_lord(history, turns)

  series = Series.saffron(history.alpha, history.starting_allowance)
  replay(series, history, turns, (past, threshold) => {
    expect (threshold - past.saffron_threshold(0.5)).abs() < rounding
  })
}

// A late cancel returns the whole stake, as a late refund does.
fn expect_bounds_with_cancels(plain: History, turns: [Turn]) {
  history = History { ..plain, cancels: true }
  expect_saffron(history, 0.5, turns)

  series = Series.lord(history.alpha, history.starting_allowance)
  replay(series, history, turns, (past, threshold) => {
    expect threshold > past.lord_threshold() - rounding
    var risk = threshold
    for record in past.tests {
      if not record.is_cancelled { risk += record.threshold }
    }

    expect risk <= past.alpha * F64(max(past.discovered_at.size, 1))
  })
}

test "with late cancels, both rules give at least their formulas and keep their bounds" (
  alpha: Percent,
  advance: Percent,
  turns: List<Turn>,
) {
  expect_bounds_with_cancels(new_history(alpha, advance), turns)
}

test "with late cancels, both rules keep to those limits over a long run" {
  expect_bounds_with_cancels(new_history(5, 50), long_run())
}
