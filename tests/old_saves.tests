// Every save that an earlier version wrote can be carried on from. Lists are in lists.tests.
import bytes { Bytes }
import fdr { Series }
import json { Json }
import ./helpers/formats { Format }
import ./helpers/golden { Golden }
import ./helpers/layouts { Layout }
import ./helpers/samples { busy_series, granted_series }

test "a series from an original save carries on" {
  (golden, pending, allowance, next) = each(
    (Golden.original_lord, 0.002266047389244, 0.036674044776639, 0.00854992551473),
    (Golden.original_saffron, 0.001133023694622, 0.043816901919503, 0.005887865983172),
  )

  var series = golden.read(each(Format.all))
  expect series.verdict(1) == :discovery and series.verdict(2) == :no_discovery
  expect series.threshold(3) == pending and series.allowance() == allowance
  ticket = series.ask()
  expect ticket.test == 4 and ticket.threshold == next
}

test "a series from an original save gets the default warn_threshold for its alpha" {
  saved = json.encode(Series.lord(alpha: 0.123456789012345, warn_threshold: 0.5))
  restored = Layout.original.read_forged(each(Format.all), saved)
  expect restored == Series.lord(alpha: 0.123456789012345, warn_threshold: 0.00000246913578)
}

test "a series from a checksummed save still reads" {
  expect Golden.checksummed.read(each(Format.all)) == busy_series(warn_threshold: 0.00001)
}

test "a series from a floored save still reads, with its floor and grants" {
  expect Golden.floored.read(each(Format.all)) == granted_series()
}

test "an original or checksummed save reads with no floor or grants, and can be given a floor" {
  (golden, pending) = each(
    (Golden.original_lord, 0.002266047389244),
    (Golden.original_saffron, 0.001133023694622),
    (Golden.checksummed, 0.001133023694622),
  )

  var series = golden.read(each(Format.all))
  expect series.floor() == 0.0 and series.granted_units() == 0
  series.set_floor(0.01)
  ticket = series.ask()
  expect ticket.test == 4 and ticket.threshold == 0.01 and ticket.on_floor
  outcome = series.report(3, 0.005)
  expect outcome.threshold == pending and not outcome.on_floor
}

test "a pending test in any earlier save can be cancelled, and gets back just its stake" {
  (golden, number, stake, granted) = each(
    (Golden.original_lord, 3, 2_266_047_389_244, 0),
    (Golden.original_saffron, 3, 2_266_047_389_244, 0),
    (Golden.checksummed, 3, 2_266_047_389_244, 0),
    (Golden.floored, 2, 3_917_050_691_253, 12_857_142_857_136),
  )

  var series = golden.read(each(Format.all))
  before = series
  outcome = series.cancel(number)
  expect outcome.verdict == :no_discovery and outcome.threshold == before.threshold(number)
  expect series.allowance_units() == before.allowance_units() + stake
  expect series.granted_units() == granted
  expect Format.json.restart(series) == series
}

data Monitor is Json, Bytes { name: Text, series: Series }

test "a series inside a caller's own type reads from an original save, and is then protected" {
  monitor = json.decode<Monitor>("\{\"name\":\"disk\",\"series\":{Golden.original_saffron.json()}}")
  expect monitor.series == busy_series()
  expect bytes.try_decode<Monitor>(bytes.encode(monitor)) == monitor

  saved = json.encode(monitor)
  expect json.decode_strict<Monitor>(saved) == monitor
  expect json.try_decode<Monitor>(saved.replace(`"test_count":3`, `"test_count":7`)) is none
}
