// A damaged save has to be refused, unless it still reads as the series that was saved. Damage
// to a list is in lists.tests.
import bytes
import fdr { DamagedSave, Save, Series }
import json
import random
import ./helpers/formats { Format, damaged_at_random, each_bit_flipped }
import ./helpers/golden { Golden }
import ./helpers/layouts { Floored }
import ./helpers/samples { History, after, busy_series, floor_raised_and_lowered, granted_series }

fn three_quiet_tests() -> Series { after(Series.lord(), [0.9, 0.9, 0.9]) }

fn third_test_pending() -> Series {
  var series = after(Series.lord(), [0.001, 0.9])
  _ = series.ask()
  series
}

test "a save whose count of tests, alpha or discovery has changed is refused" {
  (series, good, bad) = each(
    (three_quiet_tests(), `"test_count":3`, `"test_count":2`),
    (three_quiet_tests(), `"alpha":50000000000000`, `"alpha":70000000000000`),
    (third_test_pending(), `"discoveries":[1]`, `"discoveries":[2]`),
  )

  saved = json.encode(series)
  expect saved.count(good) == 1
  expect json.try_decode<Series>(saved.replace(good, bad)) is none
}

test "a Save whose count of tests has changed gives no series, and says that it's damaged" {
  saved = json.encode(after(Series.lord(), List.filled(1000, 0.9)))
  save = json.decode<Save>(saved.replace(`"test_count":1000`, `"test_count":1001`))
  expect save.to_series() fails DamagedSave {}
  _ = save.to_series() catch failure { expect "{failure}" == "a saved series is damaged" }
}

test "a save still reads with its keys in another order, and spaces between them" {
  saved = json.encode(third_test_pending())
  var tree = json.parse(saved).tree()
  tree.sort()
  expect tree.json() != saved
  expect json.decode<Series>(json.pretty(tree.json())).threshold(3) == 0.006183098080489
}

test "a save that has lost its checksum doesn't pass for an original one" {
  var tree = json.parse(json.encode(three_quiet_tests())).tree()
  expect tree.remove("checksum") is not none
  expect json.decode<Series>(tree.json()) fails json.Error { .. }
}

test "a save with a floor or grants doesn't read without its checksum" {
  series = each(Series.lord(floor: 1e-15), floor_raised_and_lowered())
  save = Floored.of_series(series)
  as_if_original = Floored { ..save, plan: save.to_original().plan, settings: none, checksum: none }
  format = each(Format.all)
  expect format.read(format.write(as_if_original)) is none
}

test "an original or checksummed save can't gain a floor or a grant" {
  saved = each(Golden.original_lord, Golden.original_saffron, Golden.checksummed).json()
  added = each(`"floor":1,`, `"granted":"1",`, `"granted":"1","spent_grants":"1",`)
  expect json.try_decode<Series>(saved.replace(`"spent":`, "{added}\"spent\":")) is none
}

fn expect_harmless(format: Format, damaged: [u8], series: Series) {
  if format.read(damaged) is some(restored) { expect restored == series }
}

fn expect_every_bit_harmless(format: Format, series: Series) {
  expect_every_bit_harmless_in(format.write(series), format, series)
}

fn expect_every_bit_harmless_in(saved: [u8], format: Format, series: Series) {
  expect format.read(saved) is some(restored) and restored == series
  each_bit_flipped(saved, damaged => expect_harmless(format, damaged, series))
}

test "with any one bit flipped, a save is refused or reads as the same series" {
  series = each(three_quiet_tests(), third_test_pending(), after(Series.saffron(), [0.001, 0.9]))
  expect_every_bit_harmless(each(Format.all), series)
}

test "a series from an original save is protected once it's saved again" {
  series = each(Golden.original_lord, Golden.original_saffron).read(each(Format.all))
  expect_every_bit_harmless(each(Format.all), series)
}

test "with any one bit flipped, a checksummed save is refused or reads the same" {
  series = busy_series(warn_threshold: 0.00001)
  format = each(Format.all)
  expect_every_bit_harmless_in(Golden.checksummed.saved(format), format, series)
}

test "with any one bit flipped, a save with grants is refused or reads as the same series" {
  var one_pending = Series.saffron(floor: 0.01)
  _ = one_pending.ask()
  series = each(one_pending, floor_raised_and_lowered(), granted_series())
  expect_every_bit_harmless(each(Format.all), series)
}

// An original save has no checksum, so damage can still change a test's number.
test "damaged bytes never change a pending threshold or the allowance" {
  series = busy_series()
  saved = each(bytes.encode(series), Golden.original_saffron.saved(:bytes))
  expect bytes.try_decode<Series>(saved) == series
  for size in 0..saved.size { expect bytes.try_decode<Series>(saved[..size]) is none }
  each_bit_flipped(saved, flipped => {
    if bytes.try_decode<Series>(flipped) is some(damaged) {
      expect damaged.allowance_units() == series.allowance_units()
      expect damaged.pending_tests().map(test => damaged.threshold(test)) == [series.threshold(3)]
    }
  })
}

test "whatever the series and the damage, a save is refused or reads as the same series" (
  history: History,
  format: Format,
  seed: u64,
) {
  series = history.series()
  saved = format.write(series)
  expect format.read(saved) is some(restored) and restored == series

  var rng = random.new(seed)
  for _ in 0..200 {
    expect_harmless(format, damaged_at_random(saved, edit rng), series)
  }
}
