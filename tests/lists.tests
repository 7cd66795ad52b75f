// Several series in one save, as bytes.
import bytes { Bytes }
import fdr { Series }
import ./saving { unhex }

// What README.md says to read a list's items as, and how to get the series from them.
type Item = Series

fn restore(items: [Item]) -> List<Series>? { copy items }

fn read_list(saved: [u8]) -> List<Series>? { restore(try bytes.try_decode<List<Item>>(saved)) }

// Test 1 is a discovery, and test 2 is pending.
fn busy(take series: Series) -> Series {
  _ = series.report(series.ask().test, 0.001)
  _ = series.ask()
  series
}

fn both_rules() -> List<Series> { [busy(Series.lord()), busy(Series.saffron())] }

// Earlier versions saved these, so never write them again. The first has just the LORD series of
// `both_rules`. Each version wrote the same bytes for an array or a Deque.
const list_of_one: Str = embed "golden/list_of_one.hex"            // b0ef477
const plain_list: Str = embed "golden/list.hex"                    // 7bb3811 and b0ef477
const checksummed_list: Str = embed "golden/checksummed_list.hex"  // f3523be
const floored_list: Str = embed "golden/floored_list.hex"          // 8d17260

fn each_list() -> List<u8> { unhex(each(plain_list, checksummed_list, floored_list)) }

fn expect_carries_on(take series: Series, pending: F64, allowance: F64, next: F64) {
  expect series.verdict(1) == :discovery
  expect series.threshold(2) == pending and series.allowance() == allowance
  ticket = series.ask()
  expect ticket.test == 3 and ticket.threshold == next
}

test "a list of one series that was saved before there were checksums carries on" {
  some([lord]) = read_list(unhex(list_of_one)) else panic("not read as one series")
  expect_carries_on(lord, 0.011059907834109, 0.031797235023027, 0.006183098080489)
}

test "a list that any earlier version saved gives both of its series, in order" {
  some([lord, saffron]) = read_list(each_list()) else panic("not read as two series")
  expect_carries_on(lord, 0.011059907834109, 0.031797235023027, 0.006183098080489)
  expect_carries_on(saffron, 0.00714285714286, 0.03571428571428, 0.003917050691248)
}

test "an earlier array or Deque gives the same series" {
  saved = each_list()
  expect bytes.try_decode<[Item; 2]>(saved) is some(array) and restore(array) == both_rules()
  expect bytes.try_decode<Deque<Item>>(saved) is some(deque)
    and restore(deque.map(item => item)) == both_rules()
}

data Monitors is Bytes { name: Text, all: List<Item> }

// What each version wrote before the list, when it was a Map's only value or a field of Monitors.
const map_start = "62456469736b73"
const monitors_start = "82df30e158456469736b73"

test "an earlier list inside a Map or a caller's own type gives the same series" {
  saved = each_list()
  expect bytes.try_decode<Map<Text, List<Item>>>(unhex(map_start) + saved) is some(by_name)
    and restore(by_name["disks"]) == both_rules()
  expect bytes.try_decode<Monitors>(unhex(monitors_start) + saved) is some(monitors)
    and monitors.name == "disks"
    and restore(monitors.all) == both_rules()
}
