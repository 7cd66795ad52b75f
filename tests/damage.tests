// A damaged save has to be refused, unless it still reads as the series that was saved.
import bytes { Bytes }
import fdr { DamagedSave, Save, Series }
import json { Json }
import random
import ./helpers/samples { History, after }

fn three_quiet_tests() -> Series { after(Series.lord(), [0.9, 0.9, 0.9]) }

fn third_test_pending() -> Series {
  var series = after(Series.lord(), [0.001, 0.9])
  _ = series.ask()
  series
}

test "a save whose count of tests, alpha or discovery has changed is refused" {
  (series, good, bad) = each(
    (three_quiet_tests(), `"test_count":3`, `"test_count":2`),
    (three_quiet_tests(), `"alpha":50000000000000`, `"alpha":70000000000000`),
    (third_test_pending(), `"discoveries":[1]`, `"discoveries":[2]`),
  )

  saved = json.encode(series)
  expect saved.count(good) == 1
  expect json.try_decode<Series>(saved.replace(good, bad)) is none
}

test "a Save whose count of tests has changed gives no series, and says that it's damaged" {
  saved = json.encode(after(Series.lord(), List.filled(1000, 0.9)))
  save = json.decode<Save>(saved.replace(`"test_count":1000`, `"test_count":1001`))
  expect save.to_series() fails DamagedSave {}
  _ = save.to_series() catch failure { expect "{failure}" == "a saved series is damaged" }
}

test "an undamaged save keeps its last verdict, and doesn't give that test's number out again" {
  var series = json.decode<Series>(json.encode(three_quiet_tests()))
  expect series.verdict(3) == :no_discovery
  expect series.ask().test == 4
}

test "a save still reads with its keys in another order, and spaces between them" {
  saved = json.encode(third_test_pending())
  var tree = json.parse(saved).tree()
  tree.sort()
  expect tree.json() != saved
  expect json.decode<Series>(json.pretty(tree.json())).threshold(3) == 0.006183098080489
}

test "a save that has lost its checksum doesn't pass for an original one" {
  var tree = json.parse(json.encode(three_quiet_tests())).tree()
  expect tree.remove("checksum") is not none
  expect json.decode<Series>(tree.json()) fails json.Error { .. }
}

pub type Format = json | bytes

pub fn Format.write<T: Json + Bytes<bytes.Anywhere>>(self, value: T) -> List<u8> {
  match self {
    :json => json.encode(value).into_bytes()
    :bytes => bytes.encode(value)
  }
}

pub fn Format.read(self, saved: [u8]) -> Series? {
  match self {
    :json => json.try_decode<Series>(try saved.utf8())
    :bytes => bytes.try_decode<Series>(saved)
  }
}

fn expect_harmless(format: Format, damaged: [u8], series: Series) {
  if format.read(damaged) is some(restored) { expect restored == series }
}

pub fn expect_every_bit_harmless(format: Format, series: Series) {
  expect_every_bit_harmless_in(format.write(series), format, series)
}

pub fn expect_every_bit_harmless_in(take saved: List<u8>, format: Format, series: Series) {
  expect format.read(saved) is some(restored) and restored == series
  for at in 0..saved.size {
    for bit in 0..8 {
      saved[at] ^= 1 << bit
      expect_harmless(format, saved, series)
      saved[at] ^= 1 << bit
    }
  }
}

test "with any one bit flipped, a save is refused or reads as the same series" {
  series = each(three_quiet_tests(), third_test_pending(), after(Series.saffron(), [0.001, 0.9]))
  expect_every_bit_harmless(each(Format.all), series)
}

type Damage = flip | digit | overwrite | cut | repeat

fn Damage.apply(self, edit saved: List<u8>, edit rng: random.Rng) {
  if saved.is_empty() { return }
  at = rng.below(saved.size)
  end = min(at + 1 + rng.below(40), saved.size)
  match self {
    :flip => saved[at] ^= 1 << rng.below(8)
    :digit => saved[at] = '0' + u8(rng.below(10))
    :overwrite => for place in at..end { saved[place] = u8(rng.below(256)) }
    :cut => saved.remove_range(at, end)
    :repeat => saved = concat([saved[..end], saved[at..]])
  }
}

// Damages a save in up to three places.
pub fn at_random(take saved: List<u8>, edit rng: random.Rng) -> List<u8> {
  for _ in 0..=rng.below(3) {
    Damage.all[rng.below(Damage.all.size)].apply(edit saved, edit rng)
  }

  saved
}

test "whatever the series and the damage, a save is refused or reads as the same series" (
  history: History,
  format: Format,
  seed: u64,
) {
  series = history.series()
  saved = format.write(series)
  expect format.read(saved) is some(restored) and restored == series

  var rng = random.new(seed)
  for _ in 0..200 { expect_harmless(format, at_random(saved, edit rng), series) }
}
