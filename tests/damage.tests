// A damaged save has to be refused, unless it still reads as the series that was saved.
import fdr { Series }
import json

fn after(take series: Series, p_values: [F64]) -> Series {
  for p_value in p_values { _ = series.report(series.ask().test, p_value) }
  series
}

fn three_quiet_tests() -> Series { after(Series.lord(), [0.9, 0.9, 0.9]) }

fn third_test_pending() -> Series {
  var series = after(Series.lord(), [0.001, 0.9])
  _ = series.ask()
  series
}

test "a save whose count of tests, alpha or discovery has changed is refused" {
  (series, good, bad) = each(
    (three_quiet_tests(), `"test_count":3`, `"test_count":2`),
    (three_quiet_tests(), `"alpha":50000000000000`, `"alpha":70000000000000`),
    (third_test_pending(), `"discoveries":[1]`, `"discoveries":[2]`),
  )

  saved = json.encode(series)
  expect saved.count(good) == 1
  expect json.try_decode<Series>(saved.replace(good, bad)) is none
}

test "an undamaged save keeps its last verdict, and doesn't give that test's number out again" {
  var series = json.decode<Series>(json.encode(three_quiet_tests()))
  expect series.verdict(3) == :no_discovery
  expect series.ask().test == 4
}

test "a save still reads with its keys in another order, and spaces between them" {
  saved = json.encode(third_test_pending())
  var tree = json.parse(saved).tree()
  tree.sort()
  expect tree.json() != saved
  expect json.decode<Series>(json.pretty(tree.json())).threshold(3) == 0.006183098080489
}
