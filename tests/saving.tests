import bytes { Bytes }
import codec
import fdr { Series }
import json { Json }
import ./damage { Format }
import ./forging { Form }

// Test 1 is a discovery, test 2 found nothing and test 3 is pending.
fn busy_series(warn_threshold: F64? = none) -> Series {
  var series = Series.saffron(warn_threshold: warn_threshold)
  for _ in 0..3 { _ = series.ask() }
  _ = series.report(1, 0.001)
  _ = series.report(2, 0.9)
  series
}

test "a restored series keeps its verdicts and its pending thresholds" {
  var series = json.decode<Series>(json.encode(busy_series()))
  expect series.report(1, 0.9) fails :already_decided(:discovery)
  expect series.report(2, 0.0) fails :already_decided(:no_discovery)
  expect series.report(3, 0.5).threshold == busy_series().threshold(3)
  expect series.ask().test == 4
}

// The first version of the package saved these after the calls in `busy_series`. Users have saves
// like them, so never write them again.
const lord_json: Str = embed "golden/lord.json"
const lord_hex: Str = embed "golden/lord.hex"
const saffron_json: Str = embed "golden/saffron.json"
const saffron_hex: Str = embed "golden/saffron.hex"

fn unhex(hex: Str) -> List<u8> { codec.from_hex(hex.trim()) else panic("not hex") }

fn from_hex(hex: Str) -> Series { bytes.try_decode<Series>(unhex(hex)) else panic("refused") }

test "a series that the first version saved carries on" {
  (as_json, as_hex, pending, allowance, next) = each(
    (lord_json, lord_hex, 0.002266047389244, 0.036674044776639, 0.00854992551473),
    (saffron_json, saffron_hex, 0.001133023694622, 0.043816901919503, 0.005887865983172),
  )

  var series = each(json.decode<Series>(as_json), from_hex(as_hex))
  expect series.verdict(1) == :discovery and series.verdict(2) == :no_discovery
  expect series.threshold(3) == pending and series.allowance() == allowance
  ticket = series.ask()
  expect ticket.test == 4 and ticket.threshold == next
}

test "a series that the first version saved is protected once it's saved again" {
  series = each(
    json.decode<Series>(lord_json),
    json.decode<Series>(saffron_json),
    from_hex(lord_hex),
    from_hex(saffron_hex),
  )

  damage.expect_every_bit_harmless(each(Format.all), series)
}

test "a series from an earlier save gets the default warn_threshold for its alpha" {
  saved = json.encode(Series.lord(alpha: 0.123456789012345, warn_threshold: 0.5))
  restored = each(Form.earlier_json, Form.earlier_bytes).read_forged(saved)
  expect restored == Series.lord(alpha: 0.123456789012345, warn_threshold: 0.00000246913578)
}

// The first version with checksums saved these. If they stop reading, so have users' saves.
const checksummed_json: Str = embed "golden/checksummed.json"
const checksummed_hex: Str = embed "golden/checksummed.hex"

test "a series that was saved with a checksum still reads" {
  expect each(json.decode<Series>(checksummed_json), from_hex(checksummed_hex))
    == busy_series(warn_threshold: 0.00001)
}

data Monitor is Json, Bytes { name: Text, series: Series }

test "a series inside a caller's own type reads from an earlier save, and is then protected" {
  monitor = json.decode<Monitor>("\{\"name\":\"disk\",\"series\":{saffron_json}}")
  expect monitor.series == busy_series()
  expect bytes.try_decode<Monitor>(bytes.encode(monitor)) == monitor

  saved = json.encode(monitor)
  expect json.decode_strict<Monitor>(saved) == monitor
  expect json.try_decode<Monitor>(saved.replace(`"test_count":3`, `"test_count":7`)) is none
}

// `finish` reports the oldest pending test, with a p-value in 255ths.
type Step = start | finish(u8) | restart_from_json | restart_from_bytes

test "a restart changes no later answer" (uses_lord: Bool, steps: List<Step>) {
  var steady = if uses_lord { Series.lord() } else { Series.saffron() }, restarted = copy steady
  for step in steps {
    match step {
      :start => expect restarted.ask() == steady.ask()
      :finish(result) => if steady.pending_tests().first() is some(number) {
        p_value = F64(result) / 255.0
        expect restarted.report(number, p_value) == steady.report(number, p_value)
      }
      :restart_from_json => restarted = json.decode<Series>(json.encode(restarted))
      :restart_from_bytes => {
        restarted = bytes.try_decode<Series>(bytes.encode(restarted)) else panic("unreadable")
      }
    }

    expect restarted.allowance_units() == steady.allowance_units()
  }
}

// Without this, the two tests below could pass just because their forgeries are badly made.
test "a forged save reads if it keeps the rules" {
  forged = json.encode(busy_series()).replace(`"test_count":3`, `"test_count":4`)
  expect each(Form.all).read_forged(forged) is some(series) and series.test_count == 4
}

test "a saved series whose accounts don't add up is refused" {
  saved = json.encode(busy_series())
  (good, bad) = each(
    (`"20312500000000"`, `"20312500000001"`),  // One unit more than was earned
    (`"20312500000000"`, `"20312499999999"`),
    (`"20312500000000"`, `"-1"`),
    (`"20312500000000"`, `"170141183460469231731687303715884105727"`),
    (`"threshold":1133023694622`, `"threshold":1133023694623`),  // More than its stake pays for
    (`"threshold":1133023694622`, `"threshold":1133023694621`),  // Less than it was given
    (`"saffron":500000000000000`, `"saffron":400000000000000`),  // Another price than it paid
    (`"discoveries":[1]`, `"discoveries":[]`),
    (`"discoveries":[1]`, `"discoveries":[3]`),  // Both pending and decided
    (`"discoveries":[1]`, `"discoveries":[1,4]`),
    (`"discoveries":[1]`, `"discoveries":[1,1]`),
    (`"test_count":3`, `"test_count":2`),
    (`"saffron":500000000000000`, `"saffron":1000000000000000`),
  )

  expect saved.count(good) == 1
  expect each(Form.all).read_forged(saved.replace(good, bad)) is none
}

// After a burst of discoveries a stake pays for far more than the cap, so the accounts still add up
// if its threshold is raised.
test "a saved series whose pending threshold is past the cap is refused" {
  (new, cap) = each(
    (Series.lord(alpha: 0.05), 50_000_000_000_000),
    (Series.saffron(lambda: 0.3), 300_000_000_000_000),
  )

  var series = copy new
  for _ in 0..1000 { _ = series.ask() }
  for number in 1..=1000 { _ = series.report(number, 0.0) }
  _ = series.ask()

  saved = json.encode(series)
  form = each(Form.all)
  expect json.decode<Series>(saved).threshold(1001) == series.threshold(1001)
  expect form.read_forged(saved) == series
  expect saved.count("\"threshold\":{cap},") == 1

  raised = each(cap + 1, 1_000_000_000_000_000)
  forged = saved.replace("\"threshold\":{cap},", "\"threshold\":{raised},")
  expect form.read_forged(forged) is none
}

// An earlier save has no checksum, so damage can still change a test's number.
test "damaged bytes never change a pending threshold or the allowance" {
  series = busy_series()
  var saved = each(bytes.encode(series), unhex(saffron_hex))
  expect bytes.try_decode<Series>(saved) == series
  for at in 0..saved.size {
    expect bytes.try_decode<Series>(saved[..at]) is none
    for bit in 0..8 {
      saved[at] ^= 1 << bit
      if bytes.try_decode<Series>(saved) is some(damaged) {
        expect damaged.allowance_units() == series.allowance_units()
        expect damaged.pending_tests().map(test => damaged.threshold(test)) == [series.threshold(3)]
      }

      saved[at] ^= 1 << bit
    }
  }
}
