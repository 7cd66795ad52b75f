// Runs far more tests than an hourly system ever would, and saves and restores the result.
import fdr { Series }
import json

const test_count = 1_000_000
const backlog = 50_000

// Every other test is a discovery, so the accounts outgrow an Int.
fn run(name: Str, take series: Series) {
  started = Clock.monotonic()
  for _ in 0..test_count {
    number = series.ask().test - backlog
    if number > 0 {
      _ = series.report(number, if number % 2 == 0 { 0.0 } else { 0.9 })
    }
  }

  finished = Clock.monotonic()
  saved = json.encode(series)
  var restored = json.decode<Series>(saved)
  if restored.discovery_count() != (test_count - backlog) / 2 { panic("a discovery was lost") }
  if restored.pending_tests().size != backlog { panic("a pending test was lost") }
  if restored.granted_units() != series.granted_units() { panic("a grant was lost") }
  if restored.ask() != series.ask() { panic("the restored series gives another threshold") }

  Console.print("{name}: {finished - started} to run, leaving {series.allowance()}")
  Console.print("  {series.granted()} granted")
  Console.print("  {Clock.monotonic() - finished} to save and restore {saved.size} bytes")
}

// No data ever arrives, so every test is cancelled, the oldest first.
fn run_outage(name: Str, take series: Series) {
  allowance = series.allowance_units()
  next = series.next_threshold()
  started = Clock.monotonic()
  for number in 1..=test_count + backlog {
    if number <= test_count { _ = series.ask() }
    if number > backlog { _ = series.cancel(number - backlog) }
  }

  if series.allowance_units() != allowance { panic("the outage changed the allowance") }
  if series.next_threshold() != next { panic("the outage changed the next threshold") }
  if series.granted_units() != 0 { panic("a cancelled test kept its grant") }
  if not series.pending_tests().is_empty() { panic("a cancelled test is still pending") }
  Console.print("{name}: {Clock.monotonic() - started} to run, leaving {series.allowance()}")
}

fn main() {
  run("LORD", Series.lord(alpha: 0.5))
  run("SAFFRON", Series.saffron(alpha: 0.5))

  // With so small an alpha, every test is on the floor.
  run("SAFFRON with a floor", Series.saffron(alpha: 0.001, floor: 0.5))

  run_outage("LORD in an outage", Series.lord())
  run_outage("SAFFRON with a floor in an outage", Series.saffron(floor: 0.0001))
}
