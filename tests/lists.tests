// Several series in one save.
import bytes { Bytes }
import fdr { DamagedSave, Save, Series }
import json { Json }
import random
import ./helpers/formats { Format, damaged_at_random, each_bit_flipped }
import ./helpers/golden { GoldenList, unhex }
import ./helpers/layouts { Floored, Layout }
import ./helpers/samples { History, both_rules }

fn restore(saves: [Save]) -> List<Series>? {
  saves.map(save => save.to_series()) catch DamagedSave {} { return none }
}

fn read_list(saved: [u8]) -> List<Series>? { restore(try bytes.try_decode<List<Save>>(saved)) }

fn each_list() -> List<u8> {
  each(GoldenList.original_list, :checksummed_list, :floored_list).saved()
}

fn expect_carries_on(take series: Series, pending: F64, allowance: F64, next: F64) {
  expect series.verdict(1) == :discovery
  expect series.threshold(2) == pending and series.allowance() == allowance
  ticket = series.ask()
  expect ticket.test == 3 and ticket.threshold == next
}

test "a list of one series in the original layout carries on" {
  some([lord]) =
    read_list(GoldenList.original_list_of_one.saved()) else panic("not read as one series")
  expect_carries_on(lord, 0.011059907834109, 0.031797235023027, 0.006183098080489)
}

test "a list that any earlier version saved gives both of its series, in order" {
  some([lord, saffron]) = read_list(each_list()) else panic("not read as two series")
  expect_carries_on(lord, 0.011059907834109, 0.031797235023027, 0.006183098080489)
  expect_carries_on(saffron, 0.00714285714286, 0.03571428571428, 0.003917050691248)
}

test "an earlier array or Deque gives the same series" {
  saved = each_list()
  expect bytes.try_decode<[Save; 2]>(saved) is some(array) and restore(array) == both_rules()
  expect bytes.try_decode<Deque<Save>>(saved) is some(deque)
    and restore(deque.map(item => item)) == both_rules()
}

data Monitors is Bytes { name: Text, all: List<Save> }

// What each version wrote before the list, when it was a Map's only value or a field of Monitors.
const map_start = "62456469736b73"
const monitors_start = "82df30e158456469736b73"

test "an earlier list inside a Map or a caller's own type gives the same series" {
  saved = each_list()
  expect bytes.try_decode<Map<Text, List<Save>>>(unhex(map_start) + saved) is some(by_name)
    and restore(by_name["disks"]) == both_rules()
  expect bytes.try_decode<Monitors>(unhex(monitors_start) + saved) is some(monitors)
    and monitors.name == "disks"
    and restore(monitors.all) == both_rules()
}

// The ways that a caller can hold series. `T` is for one that's by itself, and `I` for an item of a
// list, which the format may write differently.
data Held<T, I> {
  alone: T,
  optional: T?,
  pair: (Int, T),
  by_name: Map<Text, T>,
  list: List<I>,
  array: [I; 2],
  deque: Deque<I>,
  lists: List<List<I>>,
  lists_by_name: Map<Text, List<I>>,
}

Held<T: Json, I: Json + Copy + Owned> is Json
Held<T: Bytes<For>, I: Bytes<For> + Copy + Owned> is Bytes

fn hold<T: Copy + Owned>(first: T, second: T) -> Held<T, T> {
  var deque = Deque<T>()
  deque.push_back(second)
  deque.push_back(first)
  Held {
    alone: first,
    optional: second,
    pair: (7, first),
    by_name: Map.of_pairs([("a", first), ("b", second)]),
    list: [first, second],
    array: [second, first],
    deque,
    lists: [[first], [], [second, first]],
    lists_by_name: Map.of_pairs([("a", [first, second].list())]),
  }
}

fn expect_all_read<T: Json + Bytes<bytes.Anywhere> + Copy + Owned>(
  format: Format,
  first: Series,
  second: Series,
  write: fn(Floored) -> T,
) {
  old_value = hold(write(Floored.of_series(first)), write(Floored.of_series(second)))
  decoded = match format {
    :json => json.try_decode<Held<Series, Save>>(json.encode(old_value))
    :bytes => bytes.try_decode<Held<Series, Save>>(bytes.encode(old_value))
  }

  held = decoded else panic("refused")
  expected = hold(first, second)
  expect held.alone == expected.alone and held.optional == expected.optional
  expect held.pair == expected.pair and held.by_name == expected.by_name
  expect restore(held.list) == expected.list
  expect restore(held.array) == expected.array.list()
  expect restore(held.deque.map(item => item)) == expected.deque.map(item => item)
  expect held.lists.map(items => restore(items)) == expected.lists.map(items => some(items))
  expect restore(held.lists_by_name["a"]) == expected.lists_by_name["a"]

  // JSON has no tables, so it needs no Save.
  expect json.decode<Held<Series, Series>>(json.encode(old_value)) == expected
}

// Leaves out the settings that this layout has no place for.
fn series_for(layout: Layout, history: History) -> Series {
  match layout {
    :original => History { ..history, warn_threshold: none, floor_share: none }.series()
    :checksummed => History { ..history, floor_share: none }.series()
    :floored => history.series()
  }
}

// A Box is written as a stand-in is, so a list of them isn't a table.
test "whichever version saved a series, and whatever holds it, it reads as that series" (
  layout: Layout,
  format: Format,
  a: History,
  b: History,
) {
  first = series_for(layout, a)
  second = series_for(layout, b)
  match layout {
    :original => expect_all_read(format, first, second, save => save.to_original())
    :checksummed => expect_all_read(format, first, second, save => Box.of(save.to_checksummed()))
    :floored => expect_all_read(format, first, second, save => Box.of(save))
  }
}

// Otherwise the test above could pass on layouts that no version ever wrote.
test "the tests' layouts give the very bytes that each version wrote" {
  saves = both_rules().map(series => Floored.of_series(series))
  expect bytes.encode(saves.map(save => save.to_original())) == GoldenList.original_list.saved()
  expect bytes.encode(saves.map(save => Box.of(save.to_checksummed())))
    == GoldenList.checksummed_list.saved()
  expect bytes.encode(saves.map(save => Box.of(save))) == GoldenList.floored_list.saved()
}

// README.md gives this limit.
test "a list of series that's in a table is refused unless it's read as a list of Save" {
  saved = each(
    GoldenList.original_list.saved(),
    bytes.encode(both_rules().map(series => series.to_save())),
  )
  expect bytes.try_decode<List<Series>>(saved) is none
  expect read_list(saved) == both_rules()
}

test "a list that was saved with checksums still reads as a list of Series" {
  saved = each(GoldenList.checksummed_list, :floored_list).saved()
  expect bytes.try_decode<List<Series>>(saved) == both_rules()
}

fn expect_harmless(damaged: [u8], all: List<Series>) {
  if read_list(damaged) is some(restored) { expect restored == all }
  if bytes.try_decode<List<Series>>(damaged) is some(restored) { expect restored == all }
}

test "with any one bit flipped, a list that has checksums is refused or reads the same" {
  all = read_list(GoldenList.original_list.saved()) else panic("refused")
  saved = each(
    bytes.encode(all.map(series => series.to_save())),
    bytes.encode(all),
    GoldenList.checksummed_list.saved(),
    GoldenList.floored_list.saved(),
  )

  expect read_list(saved) == both_rules()
  each_bit_flipped(saved, damaged => expect_harmless(damaged, all))
}

test "a series keeps its protection beside a Save that still has no checksum" {
  var saves = bytes.try_decode<List<Save>>(GoldenList.original_list.saved()) else panic("refused")
  saves[1] = saves[1].to_series().to_save()
  all = both_rules()
  expect read_list(bytes.encode(saves)) == all
  each_bit_flipped(bytes.encode(saves), damaged => {
    if read_list(damaged) is some(restored) { expect restored.size == 2 and restored[1] == all[1] }
  })
}

test "a Save whose checksum doesn't match gives no series, even if it's written again" {
  edited = json.encode(both_rules()[0]).replace(`"test_count":2`, `"test_count":3`)
  save = json.decode<Save>(edited)
  expect save.to_series() fails DamagedSave {}
  expect read_list(bytes.encode([save].list())) is none
}

test "whatever the series and the damage, a list of Save is refused or reads the same" (
  a: History,
  b: History,
  seed: u64,
) {
  all: List<Series> = [a.series(), b.series()]
  saved = bytes.encode(all.map(series => series.to_save()))
  expect read_list(saved) == all

  var rng = random.new(seed)
  for _ in 0..200 { expect_harmless(damaged_at_random(saved, edit rng), all) }
}
