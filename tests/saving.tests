import bytes { Bytes }
import fdr { Series }
import json { Json }
import sim
import tasks
import ./damage
import ./helpers/formats { Format, each_bit_flipped }
import ./helpers/golden { Golden }
import ./helpers/layouts { Floored, Layout }
import ./helpers/samples { after_burst, busy_series, floor_raised_and_lowered, granted_series }
import ./helpers/steps { Step, in_255ths, in_ten_thousandths }

test "a restored series keeps its verdicts and its pending thresholds" {
  var series = each(Format.all).restart(busy_series())
  expect series.report(1, 0.9) fails :already_decided(:discovery)
  expect series.report(2, 0.0) fails :already_decided(:no_discovery)
  expect series.report(3, 0.5).threshold == busy_series().threshold(3)
  expect series.ask().test == 4
}

test "a series from an original save carries on" {
  (golden, pending, allowance, next) = each(
    (Golden.original_lord, 0.002266047389244, 0.036674044776639, 0.00854992551473),
    (Golden.original_saffron, 0.001133023694622, 0.043816901919503, 0.005887865983172),
  )

  var series = golden.read(each(Format.all))
  expect series.verdict(1) == :discovery and series.verdict(2) == :no_discovery
  expect series.threshold(3) == pending and series.allowance() == allowance
  ticket = series.ask()
  expect ticket.test == 4 and ticket.threshold == next
}

test "a series from an original save is protected once it's saved again" {
  series = each(Golden.original_lord, Golden.original_saffron).read(each(Format.all))
  damage.expect_every_bit_harmless(each(Format.all), series)
}

test "a series from an original save gets the default warn_threshold for its alpha" {
  saved = json.encode(Series.lord(alpha: 0.123456789012345, warn_threshold: 0.5))
  restored = Layout.original.read_forged(each(Format.all), saved)
  expect restored == Series.lord(alpha: 0.123456789012345, warn_threshold: 0.00000246913578)
}

test "a series from a checksummed save still reads" {
  expect Golden.checksummed.read(each(Format.all)) == busy_series(warn_threshold: 0.00001)
}

test "with any one bit flipped, a checksummed save is refused or reads the same" {
  series = busy_series(warn_threshold: 0.00001)
  format = each(Format.all)
  damage.expect_every_bit_harmless_in(Golden.checksummed.saved(format), format, series)
}

test "an original or checksummed save reads with no floor or grants, and can be given a floor" {
  (golden, pending) = each(
    (Golden.original_lord, 0.002266047389244),
    (Golden.original_saffron, 0.001133023694622),
    (Golden.checksummed, 0.001133023694622),
  )

  var series = golden.read(each(Format.all))
  expect series.floor() == 0.0 and series.granted_units() == 0
  series.set_floor(0.01)
  ticket = series.ask()
  expect ticket.test == 4 and ticket.threshold == 0.01 and ticket.on_floor
  outcome = series.report(3, 0.005)
  expect outcome.threshold == pending and not outcome.on_floor
}

test "a pending test in any earlier save can be cancelled, and gets back just its stake" {
  (golden, number, stake, granted) = each(
    (Golden.original_lord, 3, 2_266_047_389_244, 0),
    (Golden.original_saffron, 3, 2_266_047_389_244, 0),
    (Golden.checksummed, 3, 2_266_047_389_244, 0),
    (Golden.floored, 2, 3_917_050_691_253, 12_857_142_857_136),
  )

  var series = golden.read(each(Format.all))
  before = series
  outcome = series.cancel(number)
  expect outcome.verdict == :no_discovery and outcome.threshold == before.threshold(number)
  expect series.allowance_units() == before.allowance_units() + stake
  expect series.granted_units() == granted
  expect Format.json.restart(series) == series
}

test "an original or checksummed save can't gain a floor or a grant" {
  saved = each(Golden.original_lord, Golden.original_saffron, Golden.checksummed).json()
  added = each(`"floor":1,`, `"granted":"1",`, `"granted":"1","spent_grants":"1",`)
  expect json.try_decode<Series>(saved.replace(`"spent":`, "{added}\"spent\":")) is none
}

test "a series from a floored save still reads, with its floor and grants" {
  expect Golden.floored.read(each(Format.all)) == granted_series()
}

test "with any one bit flipped, a save with grants is refused or reads as the same series" {
  var one_pending = Series.saffron(floor: 0.01)
  _ = one_pending.ask()
  series = each(one_pending, floor_raised_and_lowered(), granted_series())
  damage.expect_every_bit_harmless(each(Format.all), series)
}

test "a save with a floor or grants doesn't read without its checksum" {
  series = each(Series.lord(floor: 1e-15), floor_raised_and_lowered())
  save = Floored.of_series(series)
  as_if_original = Floored { ..save, plan: save.to_original().plan, settings: none, checksum: none }
  format = each(Format.all)
  expect format.read(format.write(as_if_original)) is none
}

data Monitor is Json, Bytes { name: Text, series: Series }

test "a series inside a caller's own type reads from an original save, and is then protected" {
  monitor = json.decode<Monitor>("\{\"name\":\"disk\",\"series\":{Golden.original_saffron.json()}}")
  expect monitor.series == busy_series()
  expect bytes.try_decode<Monitor>(bytes.encode(monitor)) == monitor

  saved = json.encode(monitor)
  expect json.decode_strict<Monitor>(saved) == monitor
  expect json.try_decode<Monitor>(saved.replace(`"test_count":3`, `"test_count":7`)) is none
}

type Event = call(Step<u8, u8>) | restart(Format)

test "a restart changes no later answer" (uses_lord: Bool, events: List<Event>) {
  var steady = if uses_lord { Series.lord() } else { Series.saffron() }, restarted = copy steady
  for event in events {
    match event {
      :call(step) => {
        answer = step.play(edit steady, in_255ths, in_ten_thousandths)
        expect step.play(edit restarted, in_255ths, in_ten_thousandths) == answer
      }
      :restart(format) => restarted = format.restart(restarted)
    }

    expect restarted.pending_tests() == steady.pending_tests()
    expect restarted.allowance_units() == steady.allowance_units()
    expect restarted.granted_units() == steady.granted_units()
  }
}

// Without this, the two tests below could pass just because their forgeries are badly made.
test "a forged save reads if it keeps the rules" {
  forged = json.encode(busy_series()).replace(`"test_count":3`, `"test_count":4`)
  expect each(Layout.all).read_forged(each(Format.all), forged) is some(series)
    and series.test_count == 4
}

test "a saved series whose accounts don't add up is refused" {
  saved = json.encode(busy_series())
  (good, bad) = each(
    (`"20312500000000"`, `"20312500000001"`),  // One unit more than was earned
    (`"20312500000000"`, `"20312499999999"`),
    (`"20312500000000"`, `"-1"`),
    (`"20312500000000"`, `"170141183460469231731687303715884105727"`),
    (`"threshold":1133023694622`, `"threshold":1133023694623`),  // More than its stake pays for
    (`"threshold":1133023694622`, `"threshold":1133023694621`),  // Less than it was given
    (`"saffron":500000000000000`, `"saffron":400000000000000`),  // Another price than it paid
    (`"discoveries":[1]`, `"discoveries":[]`),
    (`"discoveries":[1]`, `"discoveries":[3]`),  // Both pending and decided
    (`"discoveries":[1]`, `"discoveries":[1,4]`),
    (`"discoveries":[1]`, `"discoveries":[1,1]`),
    (`"test_count":3`, `"test_count":2`),
    (`"saffron":500000000000000`, `"saffron":1000000000000000`),
  )

  expect saved.count(good) == 1
  expect each(Layout.all).read_forged(each(Format.all), saved.replace(good, bad)) is none
}

// After a burst of discoveries a stake pays for far more than the cap, so the accounts still add up
// if its threshold is raised.
test "a saved series whose pending threshold is past the cap is refused" {
  (new, cap) = each(
    (Series.lord(alpha: 0.05), 50_000_000_000_000),
    (Series.saffron(lambda: 0.3), 300_000_000_000_000),
  )

  var series = after_burst(new, 1000)
  _ = series.ask()

  saved = json.encode(series)
  layout = each(Layout.all)
  format = each(Format.all)
  expect json.decode<Series>(saved).threshold(1001) == series.threshold(1001)
  expect layout.read_forged(format, saved) == series
  expect saved.count("\"threshold\":{cap},") == 1

  raised = each(cap + 1, 1_000_000_000_000_000)
  forged = saved.replace("\"threshold\":{cap},", "\"threshold\":{raised},")
  expect layout.read_forged(format, forged) is none
}

// Makes each change in the series' save, gives it a correct checksum, and reads it.
fn forge(series: Series, changes: [(Str, Str)]) -> Series? {
  var saved = json.encode(series)
  for (good, bad) in changes {
    expect saved.count(good) == 1
    saved = saved.replace(good, bad)
  }

  Layout.floored.read_forged(each(Format.all), saved)
}

test "a saved floor can reach the cap, but not pass it" {
  (series, cap) = each((Series.lord(), 50_000_000_000_000), (Series.saffron(), 500_000_000_000_000))
  expect forge(series, [(`"floor":0`, "\"floor\":{cap}")])?.floor() == F64(cap) / 1e15
  expect forge(series, [(`"floor":0`, "\"floor\":{each(cap + 1, -1)}")]) is none
}

test "a saved threshold on the floor has to agree with its stake and grant" {
  series = floor_raised_and_lowered()
  expect forge(series, []) == series
  forged = each(30_000_000_000_000, 20_000_000_000_001, 19_999_999_999_999)
  expect forge(series, [(`"threshold":20000000000000`, "\"threshold\":{forged}")]) is none
}

test "a grant can't take a saved threshold past the cap" {
  var series = Series.lord(floor: 0.05)
  _ = series.ask()

  // One unit less keeps all the rules, so nothing but the cap is wrong with one unit more.
  change = each(-1, 1)
  restored = forge(series, [
    (`"threshold":50000000000000`, "\"threshold\":{50_000_000_000_000 + change}"),
    (`"grant":"42857142857136"`, "\"grant\":\"{42_857_142_857_136 + change}\""),
    (`"granted":"42857142857136"`, "\"granted\":\"{42_857_142_857_136 + change}\""),
  ])

  expect (restored is none) == (change > 0)
}

test "a saved series whose grants don't add up is refused" {
  granted = `"granted":"28940092165883"`
  spent = `"spent_grants":"12857142857136"`
  pending = `"grant":"16082949308747"`
  changes: List<(Str, Str)> = each(
    [(granted, `"granted":"28940092165884"`)],
    [(granted, `"granted":"28940092165882"`)],
    [(granted, `"granted":"0"`)],
    [(spent, `"spent_grants":"12857142857137"`)],
    [(spent, `"spent_grants":"170141183460469231731687303715884105727"`)],
    [(spent, `"spent_grants":"-1"`), (granted, `"granted":"16082949308746"`)],

    // The total agrees, but the grant is more or less than the test needed.
    [(pending, `"grant":"16082949308748"`), (granted, `"granted":"28940092165884"`)],
    [(pending, `"grant":"0"`), (granted, `"granted":"12857142857136"`)],

    // A unit has moved from a grant into the allowance.
    [
      (spent, `"spent_grants":"12857142857135"`),
      (granted, `"granted":"28940092165882"`),
      (`"4785156250000"`, `"4785156250001"`),
    ],
  )

  expect forge(granted_series(), []) == granted_series()
  expect forge(granted_series(), changes) is none
}

fn ask_a_copy(take series: Series) -> Int { series.ask().test }

test "grants are counted up to the most that an i128 holds, and ask panics rather than pass it" {
  nearly_full = i128.max_value() - 1
  restored = forge(Series.lord(floor: 0.007142857142865), [
    (`"granted":"0"`, "\"granted\":\"{nearly_full}\""),
    (`"spent_grants":"0"`, "\"spent_grants\":\"{nearly_full}\""),
  ])

  var series = restored else panic("refused")
  _ = series.report(series.ask().test, 0.9)
  expect series.granted_units() == i128.max_value()
  sim.allow_panics(1)
  expect tasks.isolated(() => ask_a_copy(series)) fails tasks.StopReport { .. }
}

// An original save has no checksum, so damage can still change a test's number.
test "damaged bytes never change a pending threshold or the allowance" {
  series = busy_series()
  saved = each(bytes.encode(series), Golden.original_saffron.saved(:bytes))
  expect bytes.try_decode<Series>(saved) == series
  for size in 0..saved.size { expect bytes.try_decode<Series>(saved[..size]) is none }
  each_bit_flipped(saved, flipped => {
    if bytes.try_decode<Series>(flipped) is some(damaged) {
      expect damaged.allowance_units() == series.allowance_units()
      expect damaged.pending_tests().map(test => damaged.threshold(test)) == [series.threshold(3)]
    }
  })
}
