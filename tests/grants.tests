// Checks the grants against a plain ledger. Beside the series runs a twin that never has a floor,
// but is given the same discoveries, refunds and cancels, so its allowance is what no grant has
// touched.
import fdr { Series }
import sim
import tasks
import ./helpers/formats { Format }
import ./helpers/layouts { forge }
import ./helpers/samples { Percent, fraction }
import ./helpers/steps { Step, pick_from }

const one = 1_000_000_000_000_000

// In hundredths. A p-value is a share of 1, and a floor is a share of the cap, or none.
type Share = Int where 0 <= it <= 100

data Entry { on_floor: Bool, stake: i128, grant: i128, is_taken_back: Bool = false }

test "grants are just what the floor costs beyond the stakes, and never reach the allowance" (
  alpha: Percent,
  lambda: Percent?,
  starts_poor: Bool,
  steps: List<Step<Share, Share?>>,
) {
  advance: F64? = if starts_poor { 1e-15 } else { none }
  var series = match lambda {
    some(cutoff) => Series.saffron(fraction(alpha), advance, lambda: fraction(cutoff))
    none => Series.lord(fraction(alpha), advance)
  }

  var twin = copy series, floor = 0, ledger = List<Entry>()
  for step in steps {
    waiting = series.pending_tests()
    match step {
      :set_floor(share) => {
        floor = (share else 0) * (lambda else alpha) * (one / 10_000)
        series.set_floor(F64(floor) / 1e15)
      }
      :ask => {
        before = twin.allowance_units()
        paid_for = twin.ask().threshold
        stake = before - twin.allowance_units()
        price = (floor * 100).ceil_div(100 - (lambda else 0))
        on_floor = paid_for < F64(floor) / 1e15
        ledger.push(Entry { on_floor, stake, grant: if on_floor { price - stake } else { 0 } })

        next = series.next_threshold()
        ticket = series.ask()
        expect ticket.threshold == max(paid_for, F64(floor) / 1e15) and ticket.threshold == next
        expect ticket.on_floor == on_floor
      }
      :report(pick, result) => if pick_from(waiting, pick) is some(number) {
        p_value = F64(result) / 100.0
        outcome = series.report(number, p_value)
        _ = twin.report(number, if outcome.verdict == :discovery { 0.0 } else { p_value })
        expect outcome.on_floor == ledger[number - 1].on_floor
        ledger[number - 1].is_taken_back = lambda is some(cutoff) and result <= cutoff
      }
      :cancel(pick) => if pick_from(waiting, pick) is some(number) {
        before = series.allowance_units()
        outcome = series.cancel(number)
        _ = twin.cancel(number)
        expect outcome.verdict == :no_discovery and outcome.on_floor == ledger[number - 1].on_floor
        expect series.allowance_units() == before + ledger[number - 1].stake
        ledger[number - 1].is_taken_back = true
      }
    }

    expect series.allowance_units() == twin.allowance_units() and twin.granted_units() == 0
    expect series.granted_units()
      == ledger.sum(entry => if entry.is_taken_back { 0 } else { entry.grant })
  }
}

// Here one grant is nearly 10^30 units, so a hundred pass all that a series could ever earn.
test "even with the loosest settings, the grants are counted exactly and can be saved" {
  loosest = 0.999999999999999
  var series = Series.saffron(lambda: loosest, floor: loosest)
  start = series.allowance_units()
  for _ in 0..1000 { _ = series.ask() }
  for number in 1..=500 { _ = series.report(number, 1.0) }

  staked = start - series.allowance_units()
  expect series.granted_units() == i128(one - 1) * one * 1000 - staked
  expect each(Format.all).restart(series) == series
}

fn ask_a_copy(take series: Series) -> Int { series.ask().test }

test "grants are counted up to the most that an i128 holds, and ask panics rather than pass it" {
  nearly_full = i128.max_value() - 1
  restored = forge(Series.lord(floor: 0.007142857142865), [
    (`"granted":"0"`, "\"granted\":\"{nearly_full}\""),
    (`"spent_grants":"0"`, "\"spent_grants\":\"{nearly_full}\""),
  ])

  var series = restored else panic("refused")
  _ = series.report(series.ask().test, 0.9)
  expect series.granted_units() == i128.max_value()
  sim.allow_panics(1)
  expect tasks.isolated(() => ask_a_copy(series)) fails tasks.StopReport { .. }
}
