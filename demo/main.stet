// Simulates a year of hourly tests, whose results each take three hours to arrive. Apart from two
// incidents, there's nothing to find.
import fdr { Series }
import random

const hours = 365 * 24
const delay = 3

data Check { is_incident: Bool, p_value: F64 }

fn simulate_year() -> List<Check> {
  var rng = random.new(1)
  List.filled_by(hours, hour => {
    is_incident = hour is 600..=671 | 6000..=6071

    // Noise gives a p-value that's uniform, and an incident tends to give a tiny one.
    Check { is_incident, p_value: rng.float().powi(if is_incident { 20 } else { 1 }) }
  })
}

// Returns the checks that raised an alarm.
fn monitor(take series: Series, checks: [Check]) -> List<Check> {
  var alarms = List<Check>(), pending = Deque<(Int, Check)>(), was_low = false
  for hour in 0..checks.size + delay {
    if checks.get(hour) is some(check) { pending.push_back((series.ask().test, check)) }
    if hour < delay { continue }

    (number, due) = pending.pop_front() else panic("a check was started for each hour")
    outcome = series.report(number, due.p_value)
    if outcome.verdict == :discovery { alarms.push(due) }
    if outcome.warning is some(warning) and not was_low {
      Console.print("  hour {hour}: {warning}")
    }

    was_low = outcome.warning is not none
  }

  alarms
}

fn print_score(alarms: [Check]) {
  real = alarms.count(check => check.is_incident)
  Console.print("  {real} true alarms, {alarms.size - real} false")
}

fn main() {
  checks = simulate_year()
  Console.print("{hours} hourly tests, {checks.count(check => check.is_incident)} during incidents")

  Console.print("A fixed threshold of 0.05")
  print_score(checks.filter(check => check.p_value <= 0.05))
  Console.print("LORD")
  print_score(monitor(Series.lord(), checks))
  Console.print("SAFFRON")
  print_score(monitor(Series.saffron(), checks))
}
