import crc
import fdr { Series, Ticket }
import random
import ./helpers/formats { Format }
import ./helpers/samples { floor_raised_and_lowered, granted_series, run_tests }

// A digest of every answer in a long run, with overlapping tests and a quiet spell in the middle.
fn digest_of_answers(take series: Series) -> Text {
  var rng = random.new(14), sum: u64 = 0
  for hour in 0..5000 {
    ticket = series.ask()
    var answers = "{ticket.test} {ticket.threshold} {ticket.warning?.next_threshold else -1.0}"
    if hour >= 5 {
      due = series.pending_tests()[rng.below(6)]
      outcome = series.report(due, if 500 < hour < 4000 { 0.9 } else { rng.float().powi(3) })
      answers.add(" {outcome.verdict} {outcome.threshold} {outcome.warning?.allowance else -1.0}")
    }

    sum = crc.crc64(sum, "{answers} {series.allowance_units()}\n")
  }

  sum.hex(16)
}

// The last version without floors gave these digests.
test "a series with no floor gives every answer as before" {
  expect digest_of_answers(Series.lord()) == "a78dda358a118620"
  expect digest_of_answers(Series.saffron()) == "a8d2e806655b1335"
}

// The last version without `cancel` gave these digests.
test "a series with a floor, in which nothing is cancelled, gives every answer as before" {
  expect digest_of_answers(Series.lord(floor: 0.0001)) == "9893d915f5d5e0ce"
  expect digest_of_answers(Series.saffron(floor: 0.0001)) == "a6349af34e4e36c8"
}

fn first_on_floor(tickets: [Ticket]) -> Int? {
  tickets.first_where(ticket => ticket.on_floor)?.test
}

test "after a quiet year LORD still listens at its floor, and a discovery lifts it off" {
  var series = Series.lord(floor: 0.0001), unfloored = Series.lord()
  expect first_on_floor(run_tests(edit series, 24, 0.9)) == 24
  expect series.granted() == 0.000004859218044

  _ = run_tests(edit series, 301, 0.9)
  expect series.warning() is none
  warned = series.ask()
  expect warned.test == 326 and warned.warning?.next_threshold == 0.0001
  _ = series.report(326, 0.9)

  _ = run_tests(edit series, 8760 - 326, 0.9)
  expect first_on_floor(run_tests(edit unfloored, 8760, 0.9)) is none
  expect unfloored.granted_units() == 0
  expect series.allowance() == 0.000241234311951 and unfloored.allowance() == series.allowance()
  expect series.granted() == 0.869318064705880 and series.granted_units() == 869_318_064_705_880

  outcome = series.report(series.ask().test, 0.0001)
  expect outcome.verdict == :discovery and outcome.on_floor and outcome.warning is none
  next = series.ask()
  expect next.test == 8762 and next.threshold == 0.007142870649929 and not next.on_floor
}

test "SAFFRON reaches the floor sooner, and is granted the floor's higher price" {
  var series = Series.saffron(floor: 0.0001)
  expect first_on_floor(run_tests(edit series, 8760, 0.9)) == 15
  expect series.granted() == 1.743534666206483
}

test "a refund returns just the stake, and takes back the grant" {
  var series = Series.saffron(floor: 0.01)
  ticket = series.ask()
  expect ticket.threshold == 0.01 and ticket.on_floor
  expect series.allowance() == 0.017857142857136 and series.granted() == 0.012857142857136

  (p_value, allowance, granted) = each(
    (0.9, 0.017857142857136, 0.012857142857136),
    (1.0, 0.017857142857136, 0.012857142857136),
    (0.3, 0.025, 0.0),
    (0.01, 0.05, 0.0),
  )

  outcome = series.report(1, p_value)
  expect outcome.on_floor and (outcome.verdict == :discovery) == (p_value == 0.01)
  expect series.allowance() == allowance and series.granted() == granted
}

test "a test whose stake pays for exactly the floor isn't on it" {
  (floor, granted) = each((0.007142857142864, 0), (0.007142857142865, 1))
  var series = Series.lord(floor: floor)
  ticket = series.ask()
  expect ticket.threshold == floor and ticket.on_floor == (granted > 0)
  expect series.granted_units() == granted
}

test "the floor holds when the allowance is empty" {
  var series = Series.lord(starting_allowance: 1e-15, floor: 0.001)
  for _ in 0..3 { expect series.ask().threshold == 0.001 }
  expect series.allowance_units() == 0 and series.granted() == 0.002999999999999
}

test "a new series' floor has to be from 0 to the cap" {
  expect Series.lord().floor() == 0.0 and Series.saffron().floor() == 0.0
  expect Series.lord(floor: 0.05).floor() == 0.05 and Series.saffron(floor: 0.5).floor() == 0.5
  expect Series.lord(floor: each(0.050000000000001, -0.1, 0.0 / 0.0)) fails :floor
  expect Series.saffron(floor: each(0.500000000000001, -0.1, 0.0 / 0.0)) fails :floor
}

test "a floor is rounded to the nearest unit before it's checked" {
  expect Series.lord(floor: each(0.0499999999999996, 0.0500000000000004)).floor() == 0.05
  expect Series.lord(floor: each(-0.49e-15, -0.0, 0.49e-15)) == Series.lord()
  expect Series.lord(floor: each(-0.51e-15, 0.0500000000000006, F64.infinity())) fails :floor
}

test "a save keeps the floor and the grants" {
  expect each(Format.all).restart(granted_series()) == granted_series()
}

test "a change of floor affects only later tests, even across a save" {
  var series = each(Format.all).restart(floor_raised_and_lowered())
  expect series.granted() == 0.016082949308747
  first = series.report(1, 0.015)
  expect first.verdict == :no_discovery and not first.on_floor
  second = series.report(2, 0.015)
  expect second.verdict == :discovery and second.on_floor
  expect series.allowance() == 0.036674044776639 and series.granted() == 0.016082949308747
}

test "set_floor takes a floor up to the cap, and a refusal changes nothing" {
  (new, cap, past_cap) = each(
    (Series.lord(floor: 0.01), 0.05, 0.050000000000001),
    (Series.saffron(floor: 0.01), 0.5, 0.500000000000001),
  )

  var series = copy new
  _ = series.ask()
  before = series
  expect series.set_floor(each(past_cap, -0.1, 0.0 / 0.0)) fails :floor
  expect series == before

  series.set_floor(cap)
  expect series.floor() == cap and series.ask().threshold == cap
}

test "a floor above warn_threshold lifts the warning about a tiny threshold, and spends nothing" {
  var series = Series.lord()
  _ = run_tests(edit series, 110, 0.0)
  _ = run_tests(edit series, 20_000, 0.9)

  for (floor, next, is_warned) in [
    (0.0, 0.000000892950596, true),
    (0.000001, 0.000001, true),
    (0.0001, 0.0001, false),
  ] {
    series.set_floor(floor)
    expect series.next_threshold() == next
    expect series.warning()?.next_threshold == (if is_warned { some(next) } else { none })
    expect series.granted_units() == 0 and series.allowance() == 0.035098890960548
  }
}
