// Simulates a year of hourly tests, whose results each take three hours to arrive. Apart from two
// incidents, there's nothing to find. Then it shows what a floor does for a series that has been
// quiet.
import fdr { Series }
import random

const hours = 365 * 24
const delay = 3

data Check { is_incident: Bool, p_value: F64 }

fn simulate_year() -> List<Check> {
  var rng = random.new(1)
  List.filled_by(hours, hour => {
    is_incident = hour is 600..=671 | 6000..=6071

    // Noise gives a p-value that's uniform, and an incident tends to give a tiny one.
    Check { is_incident, p_value: rng.float().powi(if is_incident { 20 } else { 1 }) }
  })
}

// Returns the checks that raised an alarm.
fn monitor(take series: Series, checks: [Check]) -> List<Check> {
  var alarms = List<Check>(), pending = Deque<(Int, Check)>(), was_low = false
  for hour in 0..checks.size + delay {
    if checks.get(hour) is some(check) { pending.push_back((series.ask().test, check)) }
    if hour < delay { continue }

    (number, due) = pending.pop_front() else panic("a check was started for each hour")
    outcome = series.report(number, due.p_value)
    if outcome.verdict == :discovery { alarms.push(due) }
    if outcome.warning is some(warning) and not was_low {
      Console.print("  hour {hour}: {warning}")
    }

    was_low = outcome.warning is not none
  }

  alarms
}

fn print_score(alarms: [Check]) {
  real = alarms.count(check => check.is_incident)
  Console.print("  {real} true alarms, {alarms.size - real} false")
}

// A year of noise, and then six hours in which the measure is 3.5 standard deviations too high.
fn simulate_quiet_year() -> List<Check> {
  var rng = random.new(2)
  List.filled_by(hours + 6, hour => {
    is_incident = hour >= hours
    score = rng.normal() + (if is_incident { 3.5 } else { 0.0 })
    Check { is_incident, p_value: (score / 2.0.sqrt()).erfc() / 2.0 }
  })
}

fn watch_quiet_year(take series: Series) {
  var alarms = List<Check>()
  for hour, check in simulate_quiet_year() {
    ticket = series.ask()
    if hour == hours {
      Console.print("  the incident meets a threshold of {ticket.threshold.to_fixed(8)}")
    }

    if series.report(ticket.test, check.p_value).verdict == :discovery { alarms.push(check) }
  }

  print_score(alarms)
  Console.print("  {series.granted().to_fixed(2)} granted")
}

fn main() {
  checks = simulate_year()
  Console.print("{hours} hourly tests, {checks.count(check => check.is_incident)} during incidents")

  Console.print("A fixed threshold of 0.05")
  print_score(checks.filter(check => check.p_value <= 0.05))
  Console.print("LORD")
  print_score(monitor(Series.lord(), checks))
  Console.print("SAFFRON")
  print_score(monitor(Series.saffron(), checks))

  Console.print("\nA quiet year, and then a six-hour incident of 3.5 sigma")
  Console.print("LORD with no floor")
  watch_quiet_year(Series.lord())
  Console.print("LORD with a floor of 0.0001")
  watch_quiet_year(Series.lord(floor: 0.0001))
}
